.stroke { fill: none; stroke: #eddcff; stroke-width: 2.5; stroke-linecap: round; opacity: .8 }
.ring { fill: #ffe9a822; stroke: #ffe9a8; stroke-width: 5 }
