.stars { display: inline-flex }
svg { width: 1em; fill: currentColor; stroke: currentColor; stroke-width: 2.5; stroke-linejoin: round; opacity: 0.2 }
.lit { color: #eeb422; opacity: 1 }
