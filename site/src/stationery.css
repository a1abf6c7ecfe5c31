.stationery { min-height: 0; max-height: 9rem; margin-top: 0.5rem; filter: drop-shadow(0 4px 4px #0008) }

.blade { fill: #c9ced1; stroke: #7d858a }
.handle { fill: none; stroke: #c49a45; stroke-width: 6 }
.brush { stroke: #a5713b; stroke-width: 6; stroke-linecap: round }
.pot { fill: #7d93b8 }
.lid { fill: #c49a45 }
.slip { fill: #fffdf7 }

text { font-weight: 700; text-anchor: middle }
.brand { font-size: 14px; letter-spacing: 1px; fill: var(--red-ink) }
.spare { font-size: 18px; font-style: italic; fill: var(--blue-ink) }
