dl { display: grid; gap: 0.3rem; margin: 0 }
dl div { display: flex; gap: 1rem; justify-content: space-between }
.apart { margin-top: 0.3rem; padding-top: 0.6rem; border-top: 1px solid var(--border) }
dt { flex: none; color: var(--muted-foreground); font-size: inherit; font-weight: 400 }
dd { margin: 0; font-variant-numeric: tabular-nums; text-align: end }
.band dd { color: var(--zone); font-weight: 600 }
