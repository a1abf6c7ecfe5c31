.historian { display: flex; flex: none; align-items: center; gap: 0.8rem }

.speech {
  position: relative;
  display: flex;
  flex: 1;
  flex-direction: column;
  justify-content: space-between;
  min-height: 7.4rem;
  padding: 0.6rem 0.8rem 0.45rem;
  border-radius: 0.7rem;
  background: var(--paper);
  box-shadow: var(--lifted);
}
.speech::before {
  content: "";
  position: absolute;
  top: 60%;
  right: 100%;
  border: 0.5rem solid transparent;
  border-right: 0.7rem solid var(--paper);
}
.speech p { margin: 0; font-size: 1.02rem; font-style: italic; line-height: 1.25 }
footer { display: flex; align-items: baseline; justify-content: space-between; color: var(--faded-ink) }
footer, footer button { font-size: 0.85rem }

.portrait { flex: none; width: 6.2rem; filter: drop-shadow(0 5px 7px #0008) }
.backdrop { fill: #9db7ae }
.frame { fill: none; stroke: #c49a45; stroke-width: 8 }
.beading { fill: none; stroke: #f3dfa5; stroke-width: 3; stroke-linecap: round; stroke-dasharray: 0 6 }
.gown { fill: #54264a }
.collar { fill: #fbf6e8 }
.pearls { fill: none; stroke: #fff; stroke-width: 4; stroke-linecap: round; stroke-dasharray: 0 4.6 }
.brooch { fill: var(--red-ink); stroke: #c49a45; stroke-width: 1.5 }
.quill { fill: var(--red-ink) }
.hair { fill: #e9e7e4; stroke: #99948d; stroke-width: 1.2 }
.skin { fill: #f2cfb0; stroke: #b98a69 }
.cheek { fill: #e0705f; opacity: 0.3; transition: opacity 400ms }
.eye { fill: var(--ink) }
.line { fill: none; stroke: var(--ink); stroke-width: 1.8; stroke-linecap: round; stroke-linejoin: round }
.brows { stroke: #5d5751; stroke-width: 2.4 }
.nose { stroke: #a8744f; stroke-width: 1.5 }
.mouth { stroke: #8c2b2b; stroke-width: 2.2 }
.spectacles { fill: #fff5; stroke: #8a6414; stroke-width: 1.4 }

.head { transform-origin: 60px 100px; transition: rotate 400ms }
[data-mood="mollified"] .head { rotate: 4deg }
[data-mood="triumphant"] .head { rotate: -7deg }
[data-mood="appalled"] .head { animation: shudder 400ms }
[data-mood="appalled"] .cheek { opacity: 0.75 }
[data-mood="appalled"] .mouth { fill: #4d1616 }

@keyframes shudder { 25%, 75% { rotate: -5deg } 50% { rotate: 5deg } }

@media (max-width: 62rem) {
  .portrait { width: 4.8rem }
  .speech { min-height: 5.6rem }
}
