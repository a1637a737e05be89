.history { display: grid; gap: 0.8rem }
header { display: flex; flex-wrap: wrap; align-items: center; justify-content: space-between; gap: 0.4rem 1rem }
.rewind { display: flex; align-items: center; gap: 0.75rem }
.years { --bar: clamp(1px, 0.25vw, 3px); display: grid; grid-template-columns: auto minmax(0, 1fr); align-items: center; gap: 0.45rem 0.75rem }
.months { display: grid; grid-column: 2; grid-template-columns: repeat(12, 1fr); font-size: clamp(0.55rem, 1.5vw, 0.72rem); color: var(--muted-foreground) }
.year { font-size: 0.8rem; font-variant-numeric: tabular-nums; color: var(--muted-foreground) }
.ribbon { position: relative; height: 5px }
.ribbon span { position: absolute; height: 100%; opacity: 0.7; background: var(--status) }
.ribbon i { position: absolute; bottom: 0; width: 2px; height: calc(3rem + 5px); background: var(--foreground); pointer-events: none }
