.playbook { grid-area: playbook }

ul {
  display: grid;
  grid-template-columns: repeat(3, 1fr);
  gap: 0.5rem;
  margin: 0.55rem 0 0;
  padding: 0;
}

li { display: flex; flex-direction: column; align-items: center; margin: 0; text-align: center }
canvas { width: min(94%, 6.5rem); height: auto; border: 3px solid #96552a; border-radius: 50% }
b { margin-top: 0.3rem; font: 700 1.05rem/1.3 var(--font-sport) }
span { color: var(--faded); font: 0.85rem/1.15 var(--font-sport) }
.scored b { color: var(--gold) }
.scored canvas { border-color: var(--gold) }
