@import "stet/look";

@palette { color: #e2b04f; gray: warm }

:root {
  --font-heading: "Iowan Old Style", "Palatino Linotype", Palatino, Georgia, serif;
  --gold: #edc063;
  --cream: #f8eed8;
  --faded: #c3ada4;
  --green: #8fdca4;
  --lilac: #cfaef5;
  --coral: #f59a8a;
  --panel: #2c191e;
  --groove: #180c10;
  --edge: #4b2e33;
  --ink: #33201b;
}

body { background: radial-gradient(120% 70% at 40% 0, #3a1820, #1a0d11) no-repeat #1a0d11; color: var(--cream) }
main { max-width: 82rem; margin: auto; padding: .75rem 1.25rem 2rem; background: none; color: inherit }
h1 { color: var(--gold); font-size: clamp(1.25rem, 3vw, 1.8rem) }

.stage { position: relative; overflow: hidden; border-radius: .75rem; box-shadow: 0 0 0 2px #8a5d1d, 0 1rem 2rem #0008 }
.stage > svg { display: block; width: 100% }

main > header { display: flex; flex-wrap: wrap; align-items: center; gap: 0 1rem; margin-bottom: .75rem }
main > header > p { color: var(--faded) }

.theater { display: grid; grid-template-columns: minmax(0, 1fr) 22rem; gap: .75rem 1.25rem; align-items: start }
.center, .theater > aside { display: grid; gap: 1rem }

.panel { padding: .8rem 1rem; border: 1px solid var(--edge); border-radius: .75rem; background: var(--panel) }
.panel h2 { margin-bottom: .5rem; color: var(--gold); font-size: 1.05rem }

.paper { padding: 1rem 1.15rem; border-radius: .75rem; background: var(--cream); color: var(--ink) }
.paper button.primary { border-color: transparent; background: #a3222f; color: white }
.placard { position: absolute; top: 16%; left: 50%; display: grid; gap: .5rem; translate: -50%; box-shadow: 0 .5rem 2rem #000a; text-align: center }

.coat-fig { --fur: #a79c9a; --shade: #8f8484 }
.coat-biscuit { --fur: #e3b981; --shade: #cda065 }
.coat-pearl { --fur: #e9e2dc; --shade: #cfc5bf }
.coat-pepper { --fur: #77798a; --shade: #616373 }

.bar { position: relative; height: .65rem; border-radius: 1rem; background: var(--edge) }
.bar > span { display: block; height: 100%; border-radius: inherit; background: var(--fill, var(--gold)); transition: width .3s }

@media (max-width: 62rem) {
  main { padding-inline: .6rem }
  .theater { grid-template-columns: minmax(0, 1fr) }
}
