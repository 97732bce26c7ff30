/* With the audience, the stage is 1.7 times as wide as it's high, and it has to fit the window. */
.stage { max-width: calc(170svh - 1rem) }

.controls { display: grid; grid-template-rows: 3.4rem auto; gap: .6rem; place-items: center; outline: none }
.controls p { color: var(--faded); font: italic 1.2rem var(--font-heading) }
.controls #stakes { color: var(--gold); font: 1rem var(--font-sans); text-align: center }
.grand {
  height: 3.4rem;
  padding-inline: 3rem;
  border: 0;
  border-radius: 1.7rem;
  background: var(--gold);
  box-shadow: 0 4px 0 #96661a;
  color: var(--ink);
  font: 700 1.3rem var(--font-heading);
}

article { font-family: var(--font-heading); font-size: 1.05rem }
.masthead { padding-bottom: .4rem; border-bottom: 4px double; font-weight: 700; letter-spacing: .12em; text-align: center; text-transform: uppercase }
.story { display: grid; gap: .5rem; align-content: center; min-height: 10.5rem; margin-block: .8rem; text-align: center }
.story h2 { font-size: 1.9rem; line-height: 1.05 }
.story p { font-size: inherit; line-height: 1.35 }
small { color: #75604f; font-size: .95rem; font-style: italic }

.stars { display: flex; justify-content: center; gap: 1.75rem; padding-top: .8rem; border-top: 1px solid }
.stars span { display: grid; justify-items: center; color: #75604f }
.stars :global(svg) { width: 2.75rem; height: 2.75rem; stroke-width: 1 }
.stars .won { color: var(--ink) }
.won :global(svg) { fill: #f0b62f }
#score { margin-block: .3rem .6rem; font-weight: 700; text-align: center }

ol { margin: 0; padding: 0 }
li { display: flex; justify-content: space-between; padding-block: .15rem; border-top: 1px dotted #b9a27c; color: #75604f }
li span { font-style: italic }
.counts { color: #226644 }
.out_of_order, .off_bill { color: #a3222f }
.superstition { color: #7440b3 }
