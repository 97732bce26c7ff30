/* Each rat’s coat sets --fur and --shade, in style.css. */
.fur { fill: var(--fur) }
.belly { fill: #f8f0e6 }
.haunch { fill: var(--shade) }
.skin { fill: #f2aaa6 }
.tail { fill: #eda29e; stroke: #eda29e; stroke-width: 2; stroke-linejoin: round }
.nose { fill: #e4777f }
.cheek { fill: #f08f92; opacity: .4 }
.eye { fill: #21151a }
.tooth { fill: #fffbe8 }
.limb, .tuft, .lid, .whiskers { fill: none; stroke-linecap: round }
.limb { stroke: var(--shade); stroke-width: 8 }
.limb.thick { stroke-width: 11 }
.tuft { stroke: var(--shade); stroke-width: 1.6 }
.lid { stroke: #21151a; stroke-width: 2 }
.whiskers { stroke: #fff8ec; stroke-width: .9; opacity: .85 }
.far .skin { fill: #d48c8a }
