.graph { display: block; width: 100%; max-width: 30rem; margin-inline: auto }

text { fill: var(--muted-foreground); font-size: 11px }
circle { fill: currentColor; stroke: var(--card) }

.rule { stroke: #403024 }
.miss { stroke: currentColor; stroke-width: 1.4; opacity: 0.7 }
.trend { stroke: currentColor; stroke-width: 2.5; stroke-linecap: round }
.among-all .trend { stroke-width: 1.2; opacity: 0.65 }
