section { display: grid; gap: .5rem }
section.panel h2 { margin: 0 }
p { color: var(--faded); font-size: .9rem }
.total { display: flex; justify-content: space-between; align-items: baseline }
strong { color: var(--cream); font-size: 1.25rem; font-variant-numeric: tabular-nums }
button { justify-self: start }
