.shade { fill: #1d3a1a30 }
.tuft, .fence, .legs, .furrows, .ripples { fill: none; stroke-linecap: round }
.tuft { stroke: #7fae5b; stroke-width: 2.2 }
.flowers { fill: #fffbe8 }
.flowers.pink { fill: #f8d3dc }

.trunk { fill: #7a5537 }
.fir { fill: #2f6f52; stroke: #2f6f52; stroke-width: 3; stroke-linejoin: round }
.crown { fill: #4c9150 }
.crown.autumn { fill: #cf9440 }
.sunlit { fill: #ffffff21 }

.fence { stroke: #f3e9cf; stroke-width: 3 }
.legs { stroke: #40383a; stroke-width: 3 }
.wool { fill: #fffdf5 }
.muzzle { fill: #40383a }

.wheat { fill: #d9cd76 }
.furrows { stroke: #bfac52; stroke-width: 5; stroke-dasharray: 0.1 8.5 }

.water { fill: #69b4d6 }
.bank, .stream { fill: none }
.bank { stroke: #dfd7a6; stroke-width: 62 }
.stream { stroke: #69b4d6; stroke-width: 50 }
.ripples { stroke: #c5e8f5; stroke-width: 2.5 }
.lily { fill: #5ea867 }
.beak { fill: #f0a030 }

@media (prefers-reduced-motion: no-preference) {
  .duck { animation: paddle 5s ease-in-out infinite alternate }
}

@keyframes paddle { from { translate: -8px 2px } to { translate: 8px -1px } }
