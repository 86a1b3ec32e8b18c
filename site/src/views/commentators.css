.booth {
  grid-area: booth;
  display: flex;
  flex-direction: column;
  min-height: 18rem;
  overflow: hidden;
  contain: size;
  border: 1px solid var(--line);
  border-radius: 1.1rem;
  background: var(--panel);
}

/* The dots are the crowd, seen through the booth's window. */
svg {
  flex: none;
  width: 100%;
  background:
    radial-gradient(#f6c33338 22%, transparent 28%) 0 0 / 19px 15px,
    radial-gradient(#ff7a6a30 22%, transparent 28%) 8px 7px / 23px 15px,
    linear-gradient(#0d2433, #1c4d48);
}

.feature { fill: none; stroke: var(--ink); stroke-width: 1.8; stroke-linecap: round }
.beads { fill: none; stroke: var(--gold); stroke-width: 5; stroke-linecap: round; stroke-dasharray: 0 6 }
.tears { fill: #aee6ff; animation: weep 1.5s ease-in 4 }
.talking { transform-origin: 0 15px; animation: talk 0.25s 6 }

.desk {
  display: flex;
  justify-content: space-evenly;
  align-items: baseline;
  margin: 0;
  padding: 0.6rem 0 0.35rem;
  background: var(--kente) top / 100% 4px no-repeat, #4a2410;
  font: 0.85rem var(--font-sport);
  white-space: nowrap;
}

.desk b { text-transform: uppercase }
.tissues { color: #bfe6f5 }

/* Bubbles stack upward from the newest. Any that won't fit whole wrap to a column out of sight. */
[role="log"] {
  display: flex;
  flex: 1;
  flex-flow: column-reverse wrap;
  justify-content: flex-end;
  gap: 0.5rem 2rem;
  min-height: 0;
  padding: 0.9rem 0.7rem 0.7rem;
  overflow: clip;
}

.remark {
  position: relative;
  width: 92%;
  margin: 0;
  padding: 0.5rem 0.7rem;
  color: var(--ink);
  font-size: 0.95rem;
  line-height: 1.3;
  opacity: 0.62;
  transition: opacity 0.5s;
  animation: speak 0.3s ease-out;
}

.remark:nth-last-child(-n + 2) { opacity: 1 }
.by-efua { margin-right: 8%; border-radius: 0.2rem 0.8rem 0.8rem; background: #fbe3a0 }
.by-kojo { margin-left: 8%; border-radius: 0.8rem 0.2rem 0.8rem 0.8rem; background: #d9e8fb }

@keyframes speak { from { opacity: 0; translate: 0 0.8rem } }
@keyframes talk { 50% { scale: 0.85 0.35 } }
@keyframes weep { to { opacity: 0; translate: 0 14px } }

@media (prefers-reduced-motion: reduce) {
  .remark, .tears, .talking { animation: none }
}

/* On a phone the booth is a strip under the picture, with only the latest remark. */
@media (max-width: 62rem) {
  .booth { display: grid; grid-template: 1fr auto / 38% 1fr; min-height: 6.4rem; contain: none }
  svg { height: 100%; min-height: 0; contain: size }
  .desk { grid-row: 2 }
  .desk b, .remark:not(:last-child) { display: none }
  [role="log"] { grid-area: 1 / 2 / 3; justify-content: center; padding: 0.4rem }
  .remark { width: auto; margin: 0; font-size: 0.85rem }
}
