.hands { display: grid; grid-template-columns: 1fr 1fr; gap: .7rem 1.75rem }
.tool { display: grid; grid-template-columns: 9.5rem 1fr; gap: .75rem 1rem; align-items: center }
.tool p { display: flex; justify-content: space-between; align-items: baseline; margin-bottom: .25rem; color: var(--faded) }
strong { color: var(--cream); font-size: 1.25rem; font-variant-numeric: tabular-nums }

button {
  position: relative;
  height: 3.4rem;
  overflow: hidden;
  border: 0;
  border-radius: 1.7rem;
  font: 700 1.3rem var(--font-heading);
  box-shadow: 0 4px 0 var(--rim);
  touch-action: manipulation;
}
button:active { translate: 0 3px; box-shadow: 0 1px 0 var(--rim) }
.clicker { --rim: #74141f; background: #c7353c; color: white }
.clicker.now, .treat:enabled:has(.countdown) { box-shadow: 0 0 0 4px var(--green), 0 0 1.75rem var(--green) }
.treat { --rim: #96661a; background: var(--gold); color: var(--ink) }
kbd { border: 1px solid; background: none; color: inherit; font-size: .7rem }
.countdown { position: absolute; bottom: 0; left: 0; height: .5rem; background: #2f7a55 }

.crumbs { display: grid; grid-auto-columns: 1fr; grid-auto-flow: column; gap: 1px }
.crumbs span { height: .65rem; background: #f7c33f; clip-path: polygon(0 100%, 75% 0, 100% 35%, 100% 100%) }
.crumbs .eaten { background: var(--edge) }

.news { grid-column: 1 / -1; color: var(--faded); text-align: center }
.owed { color: var(--gold); font-weight: 700 }
.paid { color: var(--green) }
.unpaid { color: var(--coral) }

@media (max-width: 44rem) {
  .hands { column-gap: 1rem }
  .tool { grid-template-columns: 1fr }
  .news { min-height: 2lh }
  kbd { display: none }
}
