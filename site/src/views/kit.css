.kit {
  grid-area: kit;
  display: flex;
  flex-direction: column;
  gap: 1.1rem;
}

fieldset {
  display: grid;
  grid-template-columns: repeat(3, 1fr);
  margin: 0;
  padding: 0;
  border: 0;
}

legend { margin-bottom: 0.55rem; padding: 0 }

label { cursor: pointer; color: var(--faded) }

.pots { gap: 0.6rem 0 }

.pots label {
  display: flex;
  flex-direction: column;
  align-items: center;
  gap: 0.35rem;
  font: 600 0.82rem var(--font-sport);
  white-space: nowrap;
}

/* Each colour is in a little clay pot. */
.pots input {
  appearance: none;
  width: 3rem;
  height: 3rem;
  margin: 0;
  border: 4px solid #96552a;
  border-radius: 50%;
  background-image: radial-gradient(circle at 34% 30%, #fff7, transparent 24%);
  box-shadow: inset 1px 2px 5px #0009, 0 2px 5px #0008;
  cursor: pointer;
  transition: scale 0.15s;
}

.pots input::before, .pots input::after { content: none }
.pots input:hover { scale: 1.06 }
.pots input:checked { box-shadow: inset 1px 2px 5px #0009, 0 0 0 2px var(--night), 0 0 0 5px var(--gold) }
.pots input:focus-visible { outline: 2px solid var(--cream); outline-offset: 6px }
.pots label:has(:checked) { color: var(--gold) }

.helpings { gap: 0.3rem }

.helpings label {
  position: relative;
  display: block;
  padding: 0.5rem 0;
  border: 1px solid var(--line);
  border-radius: 0.5rem;
  font: 700 1rem var(--font-sport);
  text-align: center;
}

.helpings input { position: absolute; inset: 0; width: 100%; height: 100%; margin: 0; opacity: 0; cursor: pointer }
.helpings label:has(:checked) { color: var(--ink); background: var(--cream) }
.helpings label:has(:focus-visible) { outline: 2px solid var(--gold); outline-offset: 2px }

.buttons {
  display: grid;
  grid-template-columns: 1fr 1fr;
  gap: 0.4rem;
  margin-top: auto;
}

.whole, .always-whole { grid-column: span 2 }
.first-row { display: contents }

/* Buttons are off whenever a hand is in the bowl. The delay keeps them from blinking at each tuck. */
button:disabled { transition: opacity 0.3s 0.6s }

/* Beside the picture, the buttons give up some height so that a short window needs no scrolling. */
@media (width > 62rem) {
  .buttons { flex: auto; gap: 0.3rem; max-height: 17.1rem }
  .buttons button { min-height: 2.2rem; padding-block: 0 }
}

@media (max-width: 62rem) {
  .kit { gap: 0.7rem }
  .pots { grid-template-columns: repeat(auto-fit, minmax(4rem, 1fr)) }
  .pots input { width: 2.6rem; height: 2.6rem }
  .whole { grid-column: auto }
  .first-row { grid-column: span 2; display: flex; gap: inherit }
  .first-row button { flex: auto; padding-inline: 0.3rem }
}

/* A phone's first screen has room for Undo, or for these headings. They're still read aloud. */
@media (max-width: 30rem) {
  legend { position: absolute; clip-path: inset(50%) }
}
