/* The least height keeps the slider below from jumping as the words change. */
.judgment { display: grid; grid-template-columns: repeat(auto-fit, minmax(min(19rem, 100%), 1fr)); align-items: center; gap: 1rem 2rem; min-height: 10.5rem }
.judgment h2 { font-size: 1.6rem; color: var(--status) }
h2 small { font: 400 1rem var(--font-sans); letter-spacing: 0 }
p { margin: 0.35rem 0 0; line-height: 1.4 }
p.muted { font-size: 0.85rem }
.gauge { display: flex; gap: 3px; margin: 0; padding: 0; list-style: none }
li { display: grid; flex: 1; margin: 0; font-size: 0.8rem; line-height: 1.3 }
b { color: var(--status) }
small { font-size: 0.75rem; color: var(--muted-foreground) }
.zone { position: relative; height: 0.7rem; margin-bottom: 0.5rem; border-radius: 3px; background: color-mix(in oklab, var(--status) 25%, transparent) }
[aria-current] .zone { background: var(--status) }
i { position: absolute; top: -0.3rem; width: 0.55rem; height: 1.3rem; translate: -50%; border: 2px solid var(--card); border-radius: 1rem; background: var(--foreground) }
