.tags { display: inline-flex; flex-wrap: wrap; gap: 0 0.5rem }

.tag {
  display: inline-flex;
  align-items: baseline;
  gap: 0.2rem;
  font-size: 0.84rem;
  font-style: italic;
  white-space: nowrap;
  color: oklch(0.44 0.11 var(--hue));
}
.tag :global(svg) { align-self: center; width: 0.8rem; height: 0.8rem }

[data-tag="animal"] { --hue: 55 }
[data-tag="plant"] { --hue: 140 }
[data-tag="food"] { --hue: 30 }
[data-tag="body"] { --hue: 0 }
[data-tag="clothing"] { --hue: 310 }
[data-tag="tool"] { --hue: 240 }
[data-tag="household"] { --hue: 85 }
[data-tag="place"] { --hue: 170 }
[data-tag="weather"] { --hue: 215 }
[data-tag="person"] { --hue: 280 }
[data-tag="colour"] { --hue: 340 }
[data-tag="music"] { --hue: 260 }
[data-tag="vehicle"] { --hue: 195 }
[data-tag="action"], [data-tag="quality"], [data-tag="sundry"] { color: var(--faded-ink) }
