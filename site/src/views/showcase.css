/* A mahogany case with brass fittings, lined with green baize. */
.cabinet {
  --brass: linear-gradient(110deg, #d9a52c, #fff0a8 30%, #f2bd2c 60%, #d09a22);
  --grain: repeating-linear-gradient(1deg, #0000 0 5px, #2a0f0426 6px 7px, #0000 8px 13px, #ffd9a00d 14px 15px);
  display: flex;
  flex-direction: column;
  gap: 0;
  width: min(68rem, 100vw - 0.75rem);
  max-width: none;
  height: min(54rem, 100dvh - 1.5rem);
  max-height: none;
  padding: 0 clamp(0.4rem, 2vw, 1.2rem);
  overflow: hidden;
  border: 2px solid #2a1206;
  border-radius: 1.6rem 1.6rem 0.4rem 0.4rem;
  background: var(--grain), linear-gradient(#7a3c1a, #55260f 20%, #431d0b);
  box-shadow: inset 0 2px 0 #e0a56666, 0 1.5rem 4rem #000c;
}

header {
  display: flex;
  flex-wrap: wrap;
  align-items: center;
  gap: 0.5rem;
  margin: 0;
  padding: 0.8rem 0.3rem calc(0.7rem + 6px);
  background: var(--kente) bottom / 100% 6px no-repeat;
}

h2 {
  flex: 1 0 auto;
  color: var(--gold);
  font-size: clamp(1.5rem, 5vw, 2.1rem);
  font-style: italic;
  line-height: 1;
  letter-spacing: 0.02em;
  text-shadow: 0 2px 1px #1d0c04;
}

h2 small { display: block; color: var(--cream); font: 700 0.8rem/1.5 var(--font-sport); letter-spacing: 0.2em }

/* The slanting bands are light on the glass. */
#shelves {
  flex: 1;
  min-height: 0;
  margin: 0;
  overflow-y: auto;
  overscroll-behavior: contain;
  scroll-padding-block: 45% 1rem;
  scrollbar-color: #c8901c #081a13;
  outline: none;
  border: 2px solid #c8901c;
  background:
    linear-gradient(115deg, #0000 22%, #ffffff0a 0 31%, #0000 0 34%, #ffffff08 0 36%, #0000 0 78%, #ffffff08 0 84%, #0000 0),
    radial-gradient(ellipse at top, #174a33, #081a13);
  box-shadow: inset 0 0 2.5rem #000b;
}

ul {
  display: grid;
  grid-template-columns: repeat(auto-fill, minmax(clamp(8.5rem, 40vw, 13.5rem), 1fr));
  margin: 0;
  padding: 0;
  overflow: clip;
}

.bare {
  margin: 0;
  padding: 6rem 1.5rem 2rem;
  border-bottom: 0.9rem solid #7a3c1a;
  background: radial-gradient(ellipse 14rem 100% at top, #fff0a838, #0000);
  box-shadow: 0 0.6rem 1rem #0009;
  text-align: center;
}

.bare strong { display: block; color: var(--gold); font: italic 700 1.8rem/1.5 var(--font-sport); text-transform: uppercase }

[role="status"] { min-height: 2.5rem; margin: 0; padding: 0.55rem 0.3rem; color: #ffe9a3; font-size: 0.95rem; text-align: center; overflow-wrap: anywhere }
