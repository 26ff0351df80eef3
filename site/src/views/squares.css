/* It covers the map, inside the tray's margins. board.stet sets these variables. */
.squares {
  position: absolute;
  inset: var(--top-margin) var(--side-margin);
  display: grid;
  grid-template: repeat(var(--rows), minmax(0, 1fr)) / repeat(var(--columns), minmax(0, 1fr));
}

.square {
  position: relative;
  min-width: 0;
  min-height: 0;
  padding: 0;
  border-radius: 9%;
  background: none;
  cursor: default;
  touch-action: manipulation;
  transition: box-shadow 0.2s;
}

.square:focus-visible { z-index: 1; outline: 3px solid #16241f; outline-offset: 1px }

.open {
  cursor: pointer;
  box-shadow: inset 0 0 0 max(3px, 0.5cqw) #ffe066, inset 0 0 2.4cqw #fff3b0, 0 0 1.4cqw #ffd83d;
}

.open:hover { box-shadow: inset 0 0 0 0.6cqw #fff, inset 0 0 3cqw #fff, 0 0 2cqw #ffd83d }

.drawable { cursor: pointer }
@media (hover: hover) {
  .drawable:hover { box-shadow: inset 0 0 0 0.6cqw #fff }
}

.hinted::before {
  content: "";
  position: absolute;
  inset: -5%;
  z-index: 1;
  border: 0.8cqw solid #e5322a;
  border-radius: 16%;
  box-shadow: 0 0 0 0.3cqw #fff, inset 0 0 0 0.3cqw #fff;
}

@media (prefers-reduced-motion: no-preference) {
  .hinted::before { animation: beckon 0.6s ease-in-out infinite alternate }
}

@keyframes beckon { to { scale: 1.07 } }

.site::after {
  content: "";
  position: absolute;
  inset: 7%;
  border: max(2px, 0.45cqw) dashed #fff;
  border-radius: 12%;
  filter: drop-shadow(0 1px 1px #0006);
}
