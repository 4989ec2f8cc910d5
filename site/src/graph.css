.graph { display: block; width: 100%; max-width: 30rem; margin-inline: auto; overflow: visible }

text { fill: var(--muted-foreground); font-size: var(--chart-text) }
circle, .lapse { fill: currentColor; stroke: var(--card) }

.rule { stroke: #403024 }
.ring { fill: none; stroke: currentColor; stroke-width: 1.2; pointer-events: all }
.miss { stroke: currentColor; stroke-width: 1.4; opacity: 0.7 }
.trend { stroke: currentColor; stroke-width: 2.5; stroke-linecap: round }
.among-all .trend { stroke-width: 1.2; opacity: 0.65 }

.key {
  display: flex;
  flex-wrap: wrap;
  justify-content: center;
  gap: 0 0.9rem;
  margin: 0;
  color: var(--muted-foreground);
  font-size: 0.8rem;
}
