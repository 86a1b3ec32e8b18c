/* Everything here is sized in ems, which follow the width of the picture. */
.overlay {
  position: absolute;
  inset: 0;
  border-radius: inherit;
  font: 700 max(2.5cqw, 0.72rem) / 1 var(--font-sport);
  text-transform: uppercase;
  letter-spacing: 0.04em;
  pointer-events: none;
  transition: box-shadow 0.3s;
}

.overlay > * { position: absolute; margin: 0 }
.replay { box-shadow: inset 0 0 0 0.3em var(--gold), inset 0 0 5em #000c }

.strip { top: 0.8em; left: 0.8em; display: flex; overflow: hidden; border-radius: 0.3em 0.3em 0.3em 0 }
.strip > span { padding: 0.4em 0.6em }
.feed { background: var(--red) }
.replay .feed { color: var(--ink); background: var(--gold) }
.score { color: var(--ink); background: var(--cream) }
.score b { margin: 0 0.25em }

.rally {
  top: 2.6em;
  left: 0.8em;
  display: flex;
  align-items: center;
  gap: 0.45em;
  padding: 0.3em 0.6em;
  border-radius: 0 0 0.3em 0.3em;
  background: #0b1f17ee;
}

.rally b { color: var(--gold); font-size: 2.3em; animation: pop 0.3s ease-out }
.rally small { display: block; margin-top: 0.2em; color: var(--faded); font-size: 0.75em }

.whose-turn {
  right: 0.7em;
  bottom: 0.7em;
  min-width: 6.2em;
  padding: 0.4em 0.6em;
  border-radius: 0.3em;
  background: #0b1f17ee;
  font-size: 1.2em;
  font-style: italic;
  text-align: center;
}

.mine, .replay .whose-turn { color: var(--ink); background: var(--gold) }

.caption { left: 0; bottom: 0.8em; display: grid; justify-items: start }

.caption > * {
  clip-path: polygon(0 0, 100% 0, calc(100% - 0.5em) 100%, 0 100%);
  animation: slide 3.1s cubic-bezier(0.2, 0.8, 0.3, 1) both;
}

.caption strong {
  padding: 0.25em 1em 0.2em 0.5em;
  color: var(--ink);
  background: var(--gold);
  font-size: 1.7em;
  font-style: italic;
}

.caption span { padding: 0.4em 1.3em 0.4em 0.9em; background: var(--night); text-transform: none; animation-delay: 0.08s }

.kickoff {
  inset: 0;
  display: grid;
  place-content: center;
  gap: 0.45em;
  color: #77583a;
  text-align: center;
}

.kickoff strong { color: #b0174f; font-size: 3.2em; font-style: italic }
.kickoff span { font: 1.1em var(--font-sans); letter-spacing: 0; text-transform: none }

@keyframes pop { from { scale: 1.5; color: white } }
@keyframes slide { 0%, 100% { translate: -101% } 12%, 90% { translate: 0 } }

@media (prefers-reduced-motion: reduce) {
  .caption > *, .rally b { animation: none }
}
