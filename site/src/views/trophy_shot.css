.presentation {
  display: flex;
  flex-flow: row wrap;
  justify-content: center;
  align-items: center;
  gap: 1.5rem;
  width: fit-content;
  max-width: calc(100vw - 1.5rem);
  max-height: calc(100dvh - 1.5rem);
}

canvas { width: min(66dvh, 76vw); height: auto; margin: 0; border-radius: 0.7rem }
form { display: grid; gap: 0.7rem; width: 17rem; margin: 0 }
form > * { width: 100%; margin: 0 }
h2 { color: var(--gold); font-size: 2rem; font-style: italic; line-height: 1; letter-spacing: 0 }
blockquote { padding: 0 0 0.6rem; border: 0; color: var(--cream); font-size: 1rem }
cite { display: block; color: var(--faded); font: 0.9rem/1.8 var(--font-sport) }

/* It stays in sight even if the dialog has to scroll. */
[role="status"] { position: sticky; bottom: 0; min-height: 1.4em; color: var(--gold); font-size: 0.85rem; overflow-wrap: anywhere; pointer-events: none }
[role="status"]:not(:empty) { background: var(--night); box-shadow: 0 0 0 0.3rem var(--night) }

/* A smaller picture leaves room on a phone for all three buttons, and for what came of them. */
@media (max-width: 30rem) {
  .presentation { gap: 0.9rem; padding-block: 1rem }
  canvas { width: min(66dvh, 62vw) }
  h2 { font-size: 1.5rem }
  blockquote { padding: 0 }
}
