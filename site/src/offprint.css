.offprint {
  max-width: 48rem;
  margin: auto;
  padding: 1.5rem clamp(1.2rem, 6vw, 3.6rem) 1.4rem;
  outline: none;
  background: radial-gradient(ellipse at center, #0000 60%, #8a6a2a1f), var(--paper);
  box-shadow: var(--lifted);
  animation: arrive 600ms ease-out;
}

.running-head {
  padding-bottom: 0.4rem;
  border-bottom: 3px double #29231c77;
  font-size: 0.68rem;
  font-weight: 400;
  text-align: center;
  color: var(--faded-ink);
}

hgroup { margin: 1.2rem 0 0.8rem; text-align: center }
hgroup .small-caps { color: var(--red-ink) }
h2 { font-size: 2.1rem; font-weight: 400; line-height: 1.15 }
.byline { font-size: 1rem; font-style: italic; color: var(--faded-ink) }

.body { display: grid; grid-template-columns: 1fr 16rem; align-items: center; gap: 0.5rem 1.5rem }

.prose { margin: 0; font-size: 1.12rem; line-height: 1.55 }
.prose::first-letter { initial-letter: 2; margin-right: 0.4rem; color: var(--red-ink) }
sup { font-weight: 700; line-height: 0; color: var(--red-ink) }

figure { position: relative; width: 16rem; margin: 0 auto }
figcaption { font-size: 0.82rem; font-style: italic; text-align: center; color: var(--faded-ink) }

.seal {
  position: absolute;
  top: -4.3rem;
  right: -3rem;
  width: 5.8rem;
  fill: none;
  stroke: var(--red-ink);
  opacity: 0.8;
  rotate: 14deg;
  animation: stamp 300ms 800ms ease-in backwards;
}
.seal text { font-weight: 700; fill: var(--red-ink); stroke: none }
.motto { font-size: 10px }
.verdict-word { font-size: 17px; text-anchor: middle }

.footnotes {
  margin: 1.1rem 0 0;
  padding: 0.7rem 0 0 1.4rem;
  font-size: 0.93rem;
  line-height: 1.35;
  background: linear-gradient(var(--ink), var(--ink)) top left / 9rem 1px no-repeat;
}
.footnotes li { margin: 0 0 0.35rem }
.footnotes li::marker { font-weight: 700; color: var(--red-ink) }

.review { margin: 1rem 0 0; font-style: italic; text-align: center; color: var(--faded-ink) }

@keyframes arrive { from { opacity: 0; translate: 0 2.5rem; rotate: 1.5deg } }
@keyframes stamp { from { scale: 3; opacity: 0 } }

@media (max-width: 48rem) {
  .body { grid-template-columns: 1fr }
  .seal { position: static; display: block; width: 4.6rem; margin: 0.4rem 0 -2.6rem auto }
}

@media print {
  .offprint { background: none; box-shadow: none }
}
