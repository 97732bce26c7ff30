.bell { transition: translate .5s ease-in-out }
.bell.raised { translate: 0 -165px }

@media (prefers-reduced-motion: no-preference) {
  .treat { animation: toss .35s ease-in }
}

@keyframes toss {
  from { translate: 70px 50px; scale: 2.2 }
  50% { translate: 30px -60px; scale: 1.6 }
}
