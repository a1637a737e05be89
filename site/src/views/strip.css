.strip { display: block; width: 100%; height: 3rem }
path { fill: none; stroke-width: var(--bar, 1.5px); vector-effect: non-scaling-stroke }
path.baseline { stroke: var(--border); stroke-width: 1px }
path.episode { stroke: var(--show) }
path.rerun { stroke: var(--rerun) }
path.trailer { stroke: var(--trailer); stroke-width: 3px }
rect.break { fill: var(--break) }
rect.silence { fill: var(--status); opacity: 0.13 }

.legend { display: flex; flex-wrap: wrap; gap: 0.25rem 1rem; margin: 0; padding: 0; list-style: none; font-size: 0.8rem; color: var(--muted-foreground) }
.legend li { display: flex; align-items: center; gap: 0.4rem; margin: 0 }
i { width: 3px; height: 0.5rem }
i.episode { height: 0.9rem; background: var(--show, var(--foreground)) }
i.rerun { background: var(--rerun) }
i.trailer { background: var(--trailer) }
i.break { width: 0.9rem; height: 0.9rem; background: var(--break); outline: 1px solid var(--border) }
