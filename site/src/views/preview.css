.preview { position: absolute; inset: 0; z-index: 2; overflow: visible; pointer-events: none }
.soil { fill: var(--soil) }
.ghost-track { opacity: 0.75 }
.shove circle { fill: var(--ink); stroke: #fff; stroke-width: 2 }
.shove path { fill: none; stroke: #ffe066; stroke-width: 3; stroke-linecap: round; stroke-linejoin: round }
.filler rect { fill: #fff }
