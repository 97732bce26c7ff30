section { display: flex; flex-wrap: wrap; justify-content: space-between; align-items: center; gap: .5rem 1rem }
section.panel h2 { margin: 0 }
.buttons { display: flex; flex-wrap: wrap; gap: .5rem }
p { width: 100%; color: var(--coral) }
