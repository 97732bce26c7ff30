@import "stet/look";

@palette { color: #e2b04f; gray: warm }

:root {
  --font-heading: "Iowan Old Style", "Palatino Linotype", Palatino, Georgia, serif;
  --gold: #edc063;
  --cream: #f8eed8;
  --faded: #c3ada4;
  --green: #8fdca4;
  --lilac: #cfaef5;
  --coral: #f59a8a;
  --panel: #2c191e;
  --groove: #180c10;
  --edge: #4b2e33;
  --ink: #33201b;
}

html { background: #1a0d11 }
body { min-height: 100dvh; background: radial-gradient(120% 70% at 40% 0, #3a1820, #1a0d11) no-repeat #1a0d11; color: var(--cream) }

/* In a short window the stage narrows, so that the clicker stays in sight below it. */
main {
  max-width: clamp(62rem, 192dvh + 3rem, 90rem);
  margin: auto;
  padding: .75rem 1.25rem 2rem;
  background: none;
  color: inherit;
}

p, h1, h2 { margin: 0 }
h1, h2 { font-family: var(--font-heading) }
h1 { color: var(--gold); font-size: clamp(1.25rem, 3vw, 1.8rem) }

.stage { position: relative; overflow: hidden; border-radius: .75rem; box-shadow: 0 0 0 2px #8a5d1d; scroll-margin: .25rem }
.stage > svg { display: block; width: 100% }

main > header { display: flex; flex-wrap: wrap; align-items: center; gap: 0 1rem; margin-bottom: .75rem }
main > header > p { color: var(--faded) }
.toolbar { display: flex; gap: .25rem; margin-left: auto }
.toolbar [aria-pressed=true] { background: var(--gold); color: var(--ink) }

.lost-save { display: flex; align-items: center; justify-content: space-between; gap: .5rem; margin-bottom: .75rem; padding: .25rem .25rem .25rem .75rem }
.lost-save button { flex: none }

.theater { display: grid; grid-template-columns: minmax(0, 1fr) 22rem; grid-template-rows: auto 1fr; gap: .75rem 1.25rem; align-items: start }
.center, .theater > aside { display: grid; grid-template-columns: minmax(0, 1fr); gap: 1rem }
.theater > aside { grid-row: span 2 }

.panel { padding: .8rem 1rem; border: 1px solid var(--edge); border-radius: .75rem; background: var(--panel) }
.panel h2 { margin-bottom: .5rem; color: var(--gold); font-size: 1.05rem }

/* The tables of coins are small enough to fit a phone whole, if their headings wrap. */
.tally { --background: var(--panel); --row-background: var(--panel) }
.tally :is(th, td) { height: auto; padding: .25rem .2rem; background: none }
.tally th, .tally th * { color: var(--faded); font-size: .75rem; white-space: normal }

dialog { border: 1px solid var(--edge); background: var(--panel) }

.paper { padding: 1rem 1.15rem; border-radius: .75rem; background: var(--cream); color: var(--ink) }
.paper button.primary { border-color: transparent; background: #a3222f; color: white }
.placard {
  position: absolute;
  top: 4%;
  left: 50%;
  width: max-content;
  display: flex;
  align-items: center;
  gap: 1rem;
  padding: .5rem .6rem .5rem 1rem;
  translate: -50%;
  box-shadow: 0 .5rem 2rem #000a;
  white-space: nowrap;
}

.coat-fig { --fur: #a79c9a; --shade: #8f8484 }
.coat-biscuit { --fur: #e3b981; --shade: #cda065 }
.coat-pearl { --fur: #e9e2dc; --shade: #cfc5bf }
.coat-pepper { --fur: #77798a; --shade: #616373 }

.bar { position: relative; height: .65rem; border-radius: 1rem; background: var(--edge) }
.bar > span { display: block; height: 100%; border-radius: inherit; background: var(--fill, var(--gold)); transition: width .3s }

@media (max-width: 62rem) {
  main { padding-inline: .6rem }
  .theater { grid-template-columns: minmax(0, 1fr); grid-template-rows: none }
  .theater > aside { grid-row: auto }
  .stage { width: min(100%, 192svh - 11rem); margin-inline: auto }
}

@media (max-width: 44rem) {
  main > header { justify-content: space-between; margin-bottom: .4rem }
  .toolbar { justify-content: end; width: 100%; margin-top: .25rem }
  .placard { top: 1%; gap: .5rem; padding: .15rem }
  .placard p { padding-left: .5rem; font-size: .85rem }
  .placard button { min-height: 0; padding-block: .2rem }
}
