@import "stet/look";

@palette { color: #e2b04f; gray: warm }

:root {
  --font-heading: "Iowan Old Style", "Palatino Linotype", Palatino, Georgia, serif;
  --gold: #edc063;
  --cream: #f8eed8;
  --faded: #c3ada4;
  --green: #8fdca4;
  --lilac: #cfaef5;
  --coral: #f59a8a;
  --panel: #2c191e;
  --groove: #180c10;
  --edge: #4b2e33;
  --ink: #33201b;
}

body { background: radial-gradient(120% 70% at 40% 0, #3a1820, #1a0d11) no-repeat #1a0d11; color: var(--cream) }
main { max-width: 82rem; margin: auto; padding: .75rem 1.25rem 2rem; background: none; color: inherit }
h1 { color: var(--gold); font-size: clamp(1.25rem, 3vw, 1.8rem) }

.stage { position: relative; overflow: hidden; border-radius: .75rem; box-shadow: 0 0 0 2px #8a5d1d, 0 1rem 2rem #0008 }
.stage > svg { display: block; width: 100% }
