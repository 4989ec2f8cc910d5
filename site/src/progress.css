.progress {
  display: flex;
  flex-wrap: wrap;
  align-items: center;
  justify-content: space-between;
  gap: 0.25rem;
  padding: 0.5rem clamp(0.5rem, 2vw, 1rem);
  background: #19110c;
  font-size: clamp(0.75rem, 3vw, 0.95rem);
}

p { margin: 0; color: var(--muted-foreground) }
strong { color: var(--foreground) }

ol { display: flex; gap: 0.3em; margin: 0; padding: 0; list-style: none }

li {
  display: grid;
  place-content: center;
  width: 1.3em;
  height: 1.3em;
  margin: 0;
  border-radius: 50%;
  background: var(--border);
  color: #19110c;
}

li.right { background: var(--moss) }
li.wrong { background: var(--rust) }
li :global(svg) { width: 0.9em; height: 0.9em; stroke-width: 3.5 }
