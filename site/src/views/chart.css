figure { position: relative; margin: 0.4rem 0 0 }
b { font-size: 0.8rem }
svg { display: block; width: 100%; height: 7rem; border-bottom: 1px solid var(--muted-foreground) }
polygon { fill: var(--show); stroke: var(--card); stroke-width: 1px; vector-effect: non-scaling-stroke }
figcaption { display: flex; justify-content: space-between; margin-top: 0.2rem; font-size: 0.75rem; color: var(--muted-foreground) }
