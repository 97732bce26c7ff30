#next-show { margin-top: .9rem; font-weight: 700; text-align: center }
.travel { width: 100%; margin-top: .9rem }
