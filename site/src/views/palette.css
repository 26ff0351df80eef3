.palette { display: grid; grid-template-columns: repeat(auto-fill, minmax(2.35rem, 1fr)); gap: 4px }
.choices { display: contents }

/* The pictures keep their own colors in a high-contrast theme, as the map does. */
.choice { position: relative; display: block; margin: 0; border-radius: 9%; forced-color-adjust: none }
svg { display: block; width: 100% }
.backing { fill: var(--manila) }

/* Four engines in steam would draw the eye from the map. */
svg :global(.puff) { display: none }

/* The radio button lies unseen over its picture. */
input { position: absolute; inset: 0; width: 100%; height: 100%; margin: 0; opacity: 0; cursor: pointer }

.choice:has(:checked) { z-index: 1; box-shadow: 0 0 0 1px var(--paper), 0 0 0 4px var(--livery) }
.choice:has(:focus-visible) { outline: 2px solid var(--ink); outline-offset: 4px }

@media (forced-colors: active) {
  .choice:has(:focus-visible) { outline-color: CanvasText }
}
