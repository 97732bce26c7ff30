.curtain { translate: -480px }
.curtain.right { translate: 480px }

.dimmer { transition: opacity .5s }
.dimmer.up { opacity: 0 }

.audience { position: relative; overflow: visible; background: linear-gradient(#5a2a24, #241015); fill: #0e0609 }
.confetti { transform-box: fill-box; transform-origin: center }

@media (prefers-reduced-motion: no-preference) {
  .curtain { animation: part 1.4s .2s ease-in-out backwards }
  .confetti { animation: fall 3s linear backwards }
  .cheering .mouse { animation: cheer .25s ease-out 24 alternate }
}

@keyframes part { from { translate: 0 } }
@keyframes fall { from { translate: -40px -520px; rotate: 900deg; scale: 1.5 } }
@keyframes cheer { to { translate: 0 -13px } }
