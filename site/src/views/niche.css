/* The cups, the plinths and the shelf line up along each row. */
li { display: grid; grid-row: span 3; grid-template: subgrid / minmax(0, 1fr); margin: 0 }

.spotlight {
  display: grid;
  place-items: end center;
  min-height: 7rem;
  padding: 1.1rem 0.4rem 0;
  background:
    radial-gradient(ellipse 1.1rem 0.3rem at top, #fff6c8 90%, #0000),
    radial-gradient(ellipse 55% 95% at top, #fff0a848, #0000);
}

.spotlight > * { grid-area: 1 / 1 }
.spotlight p { align-self: center; margin: 0; color: var(--faded); text-align: center }
canvas { display: block; width: min(100%, 14rem); height: auto; margin: 0 }

.plinth {
  display: grid;
  margin: 0 8%;
  padding: 0.35rem 0.4rem;
  border-radius: 0.3rem 0.3rem 0 0;
  background: linear-gradient(#6d3819, #32170a);
}

.plaque {
  display: grid;
  align-content: center;
  padding: 0.25rem 0.3rem;
  color: #2b1706;
  background: var(--brass);
  font: 0.9rem/1.25 var(--font-sport);
  text-align: center;
  overflow: hidden;
  overflow-wrap: anywhere;
}

h3 { margin: 0; color: inherit; font: italic 800 1.15rem/1.15 var(--font-sport) }

/* Each length of shelf reaches across the cabinet, so a row that isn't full still has all of it. */
.shelf {
  display: grid;
  grid-template-columns: 1fr 1fr;
  align-content: start;
  gap: 0.25rem;
  padding: 1.2rem 0.45rem 0.7rem;
  border-image: linear-gradient(#c98a4e, #8a4a22 0.2rem, #5c2b11 0.7rem, #1d0c04 0.75rem, #3a1a0a 1.2rem, #2c1307) fill 0 / 0 / 0 100vw 0 0;
}

button { width: 100%; min-width: 0; min-height: 2.3rem; padding: 0 0.15rem; font: 700 0.9rem/1 var(--font-sport); white-space: normal }
.primary, button:only-child { grid-column: span 2; font-size: 1.05rem }
form { display: contents }
input { grid-column: span 2; width: 100%; min-width: 0; margin: 0; font-size: max(1rem, 16px) }
