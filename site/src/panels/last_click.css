section { min-height: 9.5rem }
p, small { color: var(--faded) }
ol { display: grid; gap: .3rem; margin: 0; padding: 0 }
li { display: grid; grid-template-columns: 6rem 4.8rem 1fr 2.4rem; gap: .3rem; align-items: center; white-space: nowrap }
b { font-weight: 500 }
strong { text-align: right; font-variant-numeric: tabular-nums }
.quirk { --fill: var(--lilac) }
