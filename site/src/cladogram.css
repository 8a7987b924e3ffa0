.cladogram { display: flex; gap: 0.5rem }
.branches { position: relative; flex: 1 }
svg { position: absolute; width: 100%; height: 100%; overflow: visible; stroke: var(--muted-foreground); stroke-width: 2; stroke-linecap: round }
.traced svg { stroke: var(--input); stroke-width: 1.5 }
.present { stroke: var(--primary-text); stroke-width: 3.5 }
.change { stroke: none; fill: var(--foreground) }
.change text { fill: var(--card); font-size: 14px; font-weight: 700; text-anchor: middle; dominant-baseline: central }
/* Every row is as tall as the longest name needs, so that the tips can be evenly spaced. */
ol { display: grid; grid-auto-rows: minmax(28px, 1fr); max-width: 55%; margin: 0; padding: 0; list-style: none }
li { display: flex; align-items: center; gap: 0.4rem; margin: 0 }
i { padding-block: 2px; line-height: 1.15; overflow-wrap: anywhere }
