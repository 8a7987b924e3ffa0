.cladogram { display: flex; gap: 0.5rem }
svg { flex: 1; width: 0; overflow: visible; stroke: var(--muted-foreground); stroke-width: 2; stroke-linecap: round }
.traced svg { stroke: var(--input); stroke-width: 1.5 }
.present { stroke: var(--primary-text); stroke-width: 3.5 }
.change { stroke: none; fill: var(--foreground) }
.change text { fill: var(--card); font-size: 14px; font-weight: 700; text-anchor: middle; dominant-baseline: central }
ol { max-width: 55%; margin: 0; padding: 0; list-style: none }
li { display: flex; align-items: center; gap: 0.4rem; margin: 0 }
i { overflow: hidden; padding-right: 2px; text-overflow: ellipsis; white-space: nowrap }
