ol { display: grid; grid-template-columns: repeat(3, 1fr); gap: 1.25rem; margin: 0; padding: 0; list-style: none }
li { position: relative; padding-block: .6rem .8rem }
header, li p { display: flex; justify-content: space-between; align-items: center }
li.panel h2 { margin: 0 }
li p { margin: .35rem 0 .15rem; color: var(--faded); font-size: .85rem }
strong { color: var(--cream); font-variant-numeric: tabular-nums }

/* A chain link joins each step to the one before, and turns to gold once she has learned it. */
li + li::before {
  content: "";
  position: absolute;
  top: 1rem;
  left: -1.8rem;
  width: 2.25rem;
  height: .9rem;
  border: 2px dashed #7b5a5c;
  border-radius: 1rem;
}
li.linked::before { border: 3px solid var(--gold); box-shadow: 0 0 .7rem #edc063aa }
li.left-out { border-style: dashed; background: none }
li.left-out::before { content: none }

.odds { display: flex; height: .65rem; overflow: hidden; border-radius: 1rem }
.odds span { transition: flex-grow .3s }
.right { background: var(--green) }
.wrong { background: #7b5a5c }
.quirk { background: var(--lilac) }
small { display: block; margin-top: .3rem; color: var(--faded) }
.superstition { color: var(--lilac) }

.legend { display: flex; flex-wrap: wrap; justify-content: center; gap: 0 1rem; margin-top: .5rem; color: var(--faded); font-size: .8rem }
i { display: inline-block; width: .6rem; height: .6rem; margin-right: .35rem; border-radius: 50% }

@media (max-width: 44rem) {
  ol { grid-template-columns: 1fr; gap: .9rem }
  li + li::before { top: -.95rem; left: calc(50% - 1.1rem); rotate: 90deg }
}
