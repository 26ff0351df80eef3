.turf { fill: #a5cc7b }
.turf.shade-1 { fill: #9ec674 }
.turf.shade-2 { fill: #abd081 }

.track path { fill: none }
.ballast { stroke: #e6d9b4; stroke-width: 40 }
.sleepers { stroke: #96704a; stroke-width: 31; stroke-dasharray: 7 13; stroke-dashoffset: -6 }
.steel { stroke: #454b57; stroke-width: 4.5 }
.shine { stroke: #c3cad4; stroke-width: 1.3 }

.under-bridge { fill: #17466638 }
.parapet { fill: none; stroke: #a5523c; stroke-width: 8; stroke-linecap: round }

.paving { fill: #f6eedb }
.curb { stroke: var(--station); stroke-width: 3 }
.roof { fill: var(--station) }
.awning { stroke: #fff; stroke-width: 4; stroke-dasharray: 7.8; opacity: 0.85 }
.initial { fill: #fff; font: 700 20px var(--font-heading); text-anchor: middle }

.coat { fill: var(--station); stroke: var(--station); stroke-width: 2; stroke-linejoin: round }
.face { fill: #e9b88f }
.hat { fill: #3b3034 }
.served .traveler { opacity: 0; scale: 0.3 }

@media (prefers-reduced-motion: no-preference) {
  .traveler { transition: opacity 0.3s, scale 0.3s }
}
