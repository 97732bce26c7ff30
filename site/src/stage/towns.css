text { fill: var(--ink); font: 700 28px var(--font-heading); text-anchor: middle }
.place { fill: var(--cream); font-size: 23px }
