.board { display: block; width: 100%; user-select: none }

.ground { fill: var(--ink) }
.paper { fill: #f6f2e6; stroke: var(--ink); stroke-width: 1.5; transition: fill 120ms }
.selected .paper { fill: var(--highlighter) }

.letter {
  font: 700 33px "Helvetica Neue", Arial, "Liberation Sans", sans-serif;
  text-anchor: middle;
  fill: var(--ink);
}

.number { font-size: 13px; fill: var(--ink) }

.slip { transform-origin: 30px 31px; animation: paste 320ms ease-out }
.slip rect { fill: #fff; filter: drop-shadow(0.5px 1.5px 1px #0007) }
.slip .letter { font: italic 700 35px var(--font-sans); fill: var(--blue-ink) }

.pencilling { pointer-events: none }
.tracing { fill: #fdf3c9; stroke: #77705f; stroke-dasharray: 3 3 }
.pencil { font: italic 35px var(--font-sans); text-anchor: middle; fill: var(--pencil) }
.spoiled { fill: none; stroke: var(--red-ink); stroke-width: 3; stroke-dasharray: 0.015 0.01 }

.compass { pointer-events: none }
.compass text {
  font-size: 12px;
  letter-spacing: 0.3em;
  text-anchor: middle;
  text-transform: uppercase;
  fill: var(--faded-ink);
}
.compass.cited text { font-weight: 700; fill: var(--ink) }
.region { fill: #4f9fd840; stroke: #3f8cc4; stroke-width: 2.5; stroke-dasharray: 7 5 }

.rings { color: var(--red-ink); pointer-events: none }
.rings.true { color: var(--green-ink) }
.ring {
  fill: currentColor;
  fill-opacity: 0.1;
  stroke: currentColor;
  stroke-width: 3.5;
  stroke-dasharray: 1;
  animation: draw 350ms ease-out;
}

@keyframes paste { from { scale: 1.7; opacity: 0 } }
@keyframes draw { from { stroke-dashoffset: 1 } }
