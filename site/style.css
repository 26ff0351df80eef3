@import "stet/look";

@palette { color: #b8372b; gray: warm }

:root {
  --font-heading: "Iowan Old Style", "Palatino Linotype", Palatino, Georgia, "Liberation Serif", serif;
  --font-size: 1rem;
  --radius: 10px;
  --baize: #1c3a33;
  --paper: #fbf3df;
  --manila: #e9dcbb;  /* A plain button or a backing, on the paper. */
  --ink: #2c2622;
  --faded-ink: #655a4c;
  --livery: #b3342a;
  --brass: #f3c957;
  --soil: #5d5233;
}

/* A station's color is on its roof, its passengers and its line of the ticket. */
.alder { --station: #2f6fc4 }
.bramble { --station: #c2357a }
.clover { --station: #c96508 }
.damson { --station: #6b46b8 }

html, body, .page { background: var(--baize) }

/* The page takes the focus when a focused button goes, which needs no ring. */
.page:focus { outline: none }

.page {
  --ring: var(--brass);
  --panel-width: 20.5rem;
  /* The board is as wide as it can be without running off the bottom of the window. app.stet sets
     --board-aspect, which is its width over its height. */
  --board-width: max(32rem, (100dvh - 10.5rem) * var(--board-aspect));
  max-width: calc(var(--board-width) + var(--panel-width) + 5rem);
  margin-inline: auto;
  padding: 0 1.5rem;
  color: var(--paper);
}

.masthead { display: flex; align-items: center; gap: 0.25rem 1.5rem; min-height: 5.25rem }
.masthead h1 { margin: 0; font-size: 2rem; font-style: italic; white-space: nowrap }

.tools { display: flex; gap: 0.4rem; margin-left: auto }

/* The buttons that sit straight on the baize. */
:is(.tools, .controls, .map-tools) button { border: 1px solid #ffffff30; background: #ffffff14; color: var(--paper) }
:is(.tools, .controls, .map-tools) button:hover:enabled { background: #ffffff29 }

/* A question is on the same paper as How to play. */
dialog.confirm { --ring: var(--ink); background: var(--paper); color: var(--ink) }
dialog.confirm button { min-height: 2.75rem }
dialog.confirm button:not(.danger) { background: var(--manila) }

.table {
  display: grid;
  grid-template-columns: minmax(0, 1fr) var(--panel-width);
  align-items: start;
  gap: 2rem;
}

.play-area { position: relative }
.side-panel { display: grid; gap: 1rem }
.news { min-height: 3em; margin: 1.5rem 0 0; line-height: 1.4; text-align: center; text-wrap: balance }

/* A low window has a narrow page, where this caption would crowd the maps' stops. */
@media (max-height: 41rem) {
  .tools .make .caption { display: none }
}

@media (max-width: 64rem) {
  .masthead { column-gap: 0.75rem }
  .masthead h1 { font-size: 1.6rem }
  .tools .caption { display: none }
}

@media (max-width: 52rem) {
  .page { max-width: 44rem; padding: 0 0.5rem 1.5rem }
  .masthead { flex-wrap: wrap; gap: 0.5rem; padding: 0.6rem 0.25rem 0 }
  .table { grid-template-columns: minmax(0, 1fr); gap: 0.5rem }
  .side-panel { padding-inline: 0.5rem }
  .side-panel .controls { order: -1 }
  .news { margin-top: 1rem; font-size: 0.95rem }
}

/* The title and the buttons share one line, even on a small phone. */
@media (max-width: 26rem) {
  .masthead h1 { font-size: min(1.6rem, 6.9vw) }
  .tools { gap: 0.25rem }
  .tools button { padding-inline: 0.45rem }
}

/* A phone held sideways. The map fills the height under a one-line masthead, with the buttons, the
   news and the ticket beside it. The views' own sheets repeat this query. */
@media (min-width: 35rem) and (max-width: 60rem) and (max-height: 30rem) {
  .page {
    --board-width: min((100dvh - 3.75rem) * var(--board-aspect), max(20.5rem, 100vw - 18.5rem));
    max-width: none;
    padding: 0 0.6rem 1rem;
  }
  .masthead { flex-wrap: nowrap; gap: 0.5rem; min-height: 3rem; padding: 0 }
  .masthead h1 { font-size: clamp(1rem, 2.8vw, 1.4rem) }
  .tools button { padding-inline: 0.5rem }

  .table {
    position: relative;
    grid-template:
      "board controls" auto "board news" auto "board ticket" auto "board map-tools" 1fr
      / var(--board-width) minmax(0, 1fr);
    gap: 0.25rem 0.6rem;
  }
  .play-area, .side-panel { display: contents }
  .board { grid-area: board }
  .controls { grid-area: controls }
  .ticket { grid-area: ticket }
  .map-tools { grid-area: map-tools; margin-top: 0.35rem }
  .news { grid-area: news; align-content: center; min-height: 4.2em; margin: 0; font-size: 0.875rem }
}
