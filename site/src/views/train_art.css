.shade { fill: #1c201833 }
.iron { fill: #2b2f3a }
.hatch { fill: #4a5163 }
.frame { fill: #8e261f }
.boiler { fill: #d23f31 }
.brass { fill: #f1c24f }
.lamp { fill: #fff3b8 }
.wheels { stroke: #2b2f3a; stroke-width: 6; stroke-linecap: round }
.gleam { stroke: #f08a78; stroke-width: 3; stroke-linecap: round }
.bands { stroke: #f1c24f; stroke-width: 2 }
.floor { fill: #fbf0d6 }
.benches { stroke: #d3ad7a; stroke-width: 4; stroke-linecap: round }
.shoulders { fill: var(--station) }
.head { fill: #f0c5a0 }

.puff { fill: #fff; opacity: 0; transform-origin: 23px 0 }

@media (prefers-reduced-motion: no-preference) {
  .puff { animation: puff 2.4s ease-out infinite }
}

@keyframes puff {
  from { opacity: 0.8; scale: 0.5 }
  to { opacity: 0; scale: 1.9; translate: -34px -26px }
}
