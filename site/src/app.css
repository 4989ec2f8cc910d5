main {
  display: grid;
  /* The stage narrows in a short window, so that the answer buttons stay in view. */
  grid-template-columns: minmax(0, max(34rem, (100dvh - 19.5rem) * 1.7)) minmax(22rem, 25rem);
  justify-content: center;
  align-items: start;
  gap: 0.75rem 1.25rem;
  padding: 0.9rem 1.25rem 1.25rem;
}

header { grid-column: 1 / -1; display: flex; flex-wrap: wrap; align-items: center; gap: 0 0.25rem }

h1 { margin: 0 auto 0 0; font-size: 1.75rem }
h1 em { color: var(--honey); font-weight: 400 }

.dig { overflow: hidden; border: 1px solid var(--border); border-radius: 14px; background: var(--card) }

.caption {
  position: absolute;
  inset: auto clamp(0.5rem, 2vw, 1rem) 0.4rem;
  margin: 0;
  color: #cdb89c;
  font-size: clamp(0.7rem, 2.6vw, 0.9rem);
}

@media (max-width: 60rem) {
  main { grid-template-columns: minmax(0, max(22rem, (100dvh - 14rem) * 1.7)); padding-inline: 0.5rem }
  h1 { font-size: 1.3rem }
}

/* In a low window, the words and buttons go beside the stage. */
@media (max-height: 36rem) and (min-width: 34rem) {
  main { grid-template-columns: minmax(0, calc((100dvh - 6.5rem) * 1.7 + 18rem)) }
  .dig { display: grid; grid-template-columns: minmax(0, 1fr) 18rem; align-items: start }
  .dig > :global(.progress) { grid-row: 2; align-self: end }
  .dig > :global(.prompt) { grid-area: 1 / 2 / span 2; align-self: stretch }
}

/* If it's too narrow for that, the stage shrinks until the buttons fit under it. */
@media (max-height: 36rem) and (width < 34rem) {
  .dig { display: grid; grid-template-columns: minmax(0, 1fr) }
  .dig > :global(.stage) { width: min(100%, (100dvh - 5rem) * 1.7); margin-inline: auto }
  .dig > :global(:is(.progress, .going-back)) { order: 1 }
}
