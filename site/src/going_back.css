.going-back {
  display: grid;
  grid-column: 1 / -1;
  justify-items: center;
  gap: 0.6rem;
  padding: 0.75rem clamp(0.5rem, 2vw, 1rem) 1rem;
  border-top: 1px solid var(--border);
  text-align: center;
}

p { margin: 0; color: var(--muted-foreground); text-wrap: balance }

.homes { display: flex; flex-wrap: wrap; justify-content: center; gap: 0.5rem; max-width: 38rem }

button { width: 12rem; min-height: 2.5rem; touch-action: manipulation }
