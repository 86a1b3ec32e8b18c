.presentation {
  display: flex;
  flex-flow: row wrap;
  justify-content: center;
  align-items: center;
  gap: 1.5rem;
  width: fit-content;
  max-width: calc(100vw - 1.5rem);
  max-height: calc(100dvh - 1.5rem);
}

canvas { width: min(66dvh, 76vw); height: auto; margin: 0; border-radius: 0.7rem }
form { display: grid; gap: 0.7rem; width: 17rem; margin: 0 }
form > * { width: 100%; margin: 0 }
h2 { color: var(--gold); font-size: 2rem; font-style: italic; line-height: 1; letter-spacing: 0 }
blockquote { padding: 0 0 0.6rem; border: 0; color: var(--cream); font-size: 1rem }
cite { display: block; color: var(--faded); font: 0.9rem/1.8 var(--font-sport) }
[role="status"] { min-height: 1.4em; color: var(--gold); font-size: 0.85rem }
