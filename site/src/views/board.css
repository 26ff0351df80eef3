.board { position: relative; container-type: inline-size; user-select: none; -webkit-user-select: none }
/* The map keeps its own colors in a high-contrast theme, which would put out the tiles' glow. */
.board { forced-color-adjust: none }
svg { display: block; width: 100%; overflow: visible }

.tray { fill: #c99a62; stroke: #a97a46; stroke-width: 3; filter: drop-shadow(0 8px 0 #8a5f35) }
.soil { fill: var(--soil) }
.underside { fill: #8a6540; stroke: #5d5233; stroke-width: 3 }
.shadow { fill: #14200f66; filter: blur(5px) }

.arrow, .padlock { transition: opacity 0.25s }
.arrow, .padlock path { fill: none; stroke-linecap: round; stroke-linejoin: round }
.arrow { stroke: #fff7e2; stroke-width: 5.5 }
.padlock circle { fill: #b3342a }
.padlock rect { fill: #fff7e2 }
.padlock path { stroke: #fff7e2; stroke-width: 3 }
.padlock { opacity: 0 }
.held .arrow { opacity: 0.4 }
.held .padlock { opacity: 1 }
