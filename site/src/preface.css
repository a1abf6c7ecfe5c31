h2 { outline: none }
h3 { margin: 0.9rem 0 0.3rem; color: var(--red-ink) }
p, ol, ul { margin: 0.5rem 0; line-height: 1.35 }
ol, ul { padding-left: 1.4rem }
li { margin: 0.2rem 0 }
ul { font-size: 0.93rem }
