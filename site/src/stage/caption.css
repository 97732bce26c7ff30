.caption {
  position: absolute;
  display: grid;
  gap: .2em;
  padding: .35em .8em;
  translate: -50% -100%;
  border-radius: .7em;
  background: #14090cd9;
  font-size: clamp(.7rem, 1.4vw, 1rem);
  line-height: 1.25;
  text-align: center;
  white-space: nowrap;
}
small { color: var(--fill); font-size: .9em; font-weight: 600 }
.bar { width: 9em; background: var(--edge) }
i { position: absolute; inset-block: -3px; width: 2px; background: white; transition: left .3s }
.whole, .closer { --fill: var(--green) }
.no_closer { --fill: var(--faded) }
.caption.due { box-shadow: 0 0 0 2px var(--green), 0 0 1.5rem #8fdca488 }
.caption.clicked, .clicked .bar { --fill: var(--gold) }
.caption.clicked { box-shadow: 0 0 0 2px var(--gold), 0 0 1.5rem #edc06388 }
