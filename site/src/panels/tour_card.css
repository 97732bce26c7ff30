section { display: grid; gap: .5rem }
section.panel h2 { margin: 0 }
p { color: var(--faded); font-size: .9rem }
