.speed-chart { display: grid; grid-template-columns: minmax(0, 1fr); gap: 0.2rem; margin-top: 0.75rem }

h3 {
  margin: 0;
  color: var(--muted-foreground);
  font-size: 0.75rem;
  letter-spacing: 0.09em;
  text-transform: uppercase;
}

svg { grid-area: 3 / 1; width: 100%; max-width: 30rem; margin-inline: auto; overflow: visible }

text { fill: var(--muted-foreground); font-size: var(--chart-text) }

.rule { stroke: #403024 }
.bar { stroke: currentColor; stroke-width: 3 }
.cap { stroke: currentColor; stroke-width: 1.5 }

/* A short bar is mostly behind its dot, so its caps are dashed too. */
.rough :is(.bar, .cap) { stroke-dasharray: 3 2.5 }

.arrow { fill: currentColor }
.dot { fill: currentColor; stroke: var(--card) }
.target { fill: transparent; outline: none }
.target:focus-visible { stroke: var(--honey); stroke-width: 2 }

p { margin: 0; color: var(--muted-foreground) }

.note { min-height: 2lh; font-size: 0.8rem }

.why-empty {
  z-index: 1;
  grid-area: 3 / 1;
  place-self: center;
  max-width: 18rem;
  padding: 0.5rem;
  background: var(--card);
  text-align: center;
  text-wrap: balance;
}
