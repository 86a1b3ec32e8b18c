@import "stet/look";

@palette { color: #f2b411; gray: warm }

:root {
  --night: #0b1f17;
  --panel: #14332699;
  --line: #ffffff24;
  --cream: #f8f1de;
  --faded: #b5c7b8;
  --gold: #f6c333;
  --red: #c8281c;
  --ink: #1c130b;
  --font-sport: "Avenir Next Condensed", "Bahnschrift", "Roboto Condensed", "Arial Narrow",
    "Liberation Sans Narrow", sans-serif-condensed, sans-serif;
  --font-sans: "Avenir Next", "Segoe UI", Roboto, "Liberation Sans", sans-serif;
  --kente: repeating-linear-gradient(90deg,
    var(--gold) 0 28px, var(--ink) 0 32px, var(--red) 0 48px, var(--ink) 0 52px,
    #1f9a58 0 80px, var(--ink) 0 84px, #2458b3 0 100px, var(--ink) 0 104px);
}

body {
  display: grid;
  align-content: center;
  min-height: 100dvh;
  color: var(--cream);
  background:
    var(--kente) top / 100% 6px no-repeat,
    radial-gradient(ellipse at top, #17402e, transparent 75%),
    var(--night);
}

/* The picture takes all the height that it can, with the kit on one side and the booth on the other. */
main {
  display: grid;
  grid-template:
    "masthead screen booth" 6.3rem
    "kit screen booth" 1fr
    "kit screen playbook" min-content
    / 13rem minmax(0, max(100dvh - 2.5rem, 30rem)) clamp(16rem, 22vw, 23rem);
  gap: 1rem 1.1rem;
  justify-content: center;
  color: inherit;
  background: none;
  padding: 1.4rem 1.1rem 1.1rem;
}

.screen {
  grid-area: screen;
  align-self: start;
  position: relative;
  overflow: hidden;
  container-type: inline-size;
  border-radius: 1.1rem;
  box-shadow: 0 0 0 1px var(--line), 0 1rem 3rem #0008;
}

.masthead { grid-area: masthead }

.masthead p, h2, legend {
  margin: 0;
  color: var(--faded);
  font: 700 0.85rem/1.3 var(--font-sport);
  letter-spacing: 0.14em;
  text-transform: uppercase;
}

h1 {
  margin: 0.2rem 0 0;
  font: italic 800 2.6rem/0.95 var(--font-sport);
  text-transform: uppercase;
}

h1 em { display: block; color: var(--gold) }

button { min-height: 2.6rem; font: 700 1.05rem var(--font-sport) }
button:not(.primary) { color: var(--cream); background: var(--panel); border-color: var(--line) }
button:not(.primary, :disabled):hover { background: #24553f }
button.primary { color: var(--ink); background: var(--gold) }

dialog { color: var(--cream); background: var(--night); border: 1px solid var(--line) }
dialog.confirm h2 { margin-bottom: 0.6rem; color: var(--gold); font-size: 1.4rem; letter-spacing: 0; text-transform: none; overflow-wrap: anywhere }
dialog.confirm button.danger { background: var(--red) }
dialog::backdrop { background: #020a06cc }

/* The sides grow and shrink with the picture, so that a short window needs no scrolling. */
@media (width > 62rem) {
  :root { font-size: clamp(80%, min(2.15dvh, 1.25vw), 135%) }
}

@media (max-width: 62rem) {
  main {
    grid-template: "masthead" "screen" "booth" "kit" "playbook" / minmax(0, max(88dvh, 20rem));
    padding: 1.1rem 0.6rem;
    gap: 0.8rem;
  }

  h1 { font-size: 1.9rem }
  h1 em { display: inline }
}

/* A smaller masthead leaves room for Undo on a phone's first screen. */
@media (max-width: 30rem) {
  .masthead p { display: none }
  h1 { font-size: 1.5rem }
}
