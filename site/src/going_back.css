.going-back {
  display: grid;
  grid-column: 1 / -1;
  justify-items: center;
  gap: 0.6rem;
  margin-top: -0.5rem;
  padding: 0 clamp(0.5rem, 2vw, 1rem) 1rem;
  text-align: center;
}

/* In a low window, this comes under the strip, and not under the other buttons. */
@media (max-height: 36rem) {
  .going-back { margin-top: 0.75rem }
}

p { margin: 0; color: var(--muted-foreground); text-wrap: balance }

.homes, .suggestion { display: flex; flex-wrap: wrap; align-items: center; justify-content: center; gap: 0.5rem }
.homes { max-width: 38rem }
.homes:not(:has(button)) { display: none }

.suggestion p { color: var(--foreground) }
.suggestion button { box-shadow: 0 0 0 2px var(--honey) inset }

button { width: 12rem; min-height: 2.5rem; touch-action: manipulation }
