.advice { min-height: 10.5rem; outline: none }
small { color: #a3222f; font-weight: 700; letter-spacing: .08em; text-transform: uppercase }
h2 { margin: .1rem 0 .4rem; font-size: 1.35rem }
p { font-size: .98rem; line-height: 1.45 }

ol { display: grid; gap: .3rem; margin: .75rem 0 0; padding: .85rem 0 0; border-top: 1px dashed #b9a27c }
li { display: flex; align-items: center; gap: .6rem; color: #75604f }
li span { display: grid; place-items: center; width: 1.4rem; height: 1.4rem; border: 1px solid #b9a27c; border-radius: 50%; font-size: .75rem }
.done span { border-color: transparent; background: #2f7a55; color: white }
.current { color: var(--ink); font-weight: 700 }
.current span { border-color: transparent; background: #a3222f; color: white }

.open-show { width: 100%; margin-top: .9rem }
.open-show:not(.primary) { border: 1px solid #b9a27c; background: none; color: #75604f }

@media (max-width: 62rem) {
  .advice { min-height: 0 }
  ol { display: none }
}
