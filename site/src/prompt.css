.prompt {
  display: grid;
  grid-template-columns: minmax(0, 1fr);
  gap: 0.5rem;
  padding: 1rem 1.25rem 1.25rem;
  text-align: center;
}

/* The words get room for their longest case, so that the buttons never move. */
.words { min-height: 5.25rem }

h2 { margin: 0 0 0.25rem; font-size: 1.4rem }
h2.right { color: var(--moss) }
h2.wrong { color: var(--rust) }

p { max-width: 36rem; margin: 0 auto; color: var(--muted-foreground); text-wrap: balance }

.buttons { display: flex; justify-content: center; gap: 0.75rem; scroll-margin: 0.75rem }

button {
  flex: 0 1 13rem;
  gap: 0.75rem;
  min-height: 3.25rem;
  font-size: 1.1rem;
  font-weight: 600;
  touch-action: manipulation;
}

/* This takes the place of a second button, or a line of its own if there already are two. */
.unsaved { flex: 0 1 13rem; align-self: center; margin: 0; color: var(--rust); font-size: 0.85rem; line-height: 1.2 }
.buttons:has(button + button + .unsaved) { flex-wrap: wrap; row-gap: 0.5rem }
.buttons:has(button + button + .unsaved) button { flex: 1 1 0; max-width: 13rem }
button + button + .unsaved { flex-basis: 100%; max-width: none }

button :global(kbd) { border-color: currentColor; background: none; color: inherit; opacity: 0.8 }

@media (hover: none) {
  button :global(kbd.shortcut) { display: none }
}

@media (max-width: 40rem) {
  .words { min-height: 7.5rem }
  h2 { font-size: 1.2rem }
}

/* On a narrow phone, two buttons have to fit side by side. */
@media (max-width: 24rem) {
  .prompt { padding-inline: 0.75rem }
  button { padding-inline: 0.5rem }
}

@media (max-height: 36rem) {
  .prompt { align-content: space-between; padding: 0.75rem }
  h2 { font-size: 1.2rem }
  button { padding-inline: 0.5rem }
}

@media (max-height: 36rem) and (width < 34rem) {
  .buttons { order: -1 }
}
