h1 { font-size: clamp(1.9rem, 4vw, 2.7rem); line-height: 1.1 }
h1 em { color: var(--primary-text) }
hgroup p { max-width: 42rem; margin-top: 0.5rem; font-size: 1.02rem }
.shows { display: grid; grid-template-columns: repeat(auto-fill, minmax(min(20rem, 100%), 1fr)); gap: 1rem }

.shelves { display: flex; flex-wrap: wrap; gap: 0.4rem }
.shelves button { border-radius: 2rem; background: var(--card) }
.shelves button[aria-pressed="true"] { border-color: transparent; color: var(--background); background: var(--foreground) }
.shelves small { color: inherit; opacity: 0.75 }
.filters, .summary { display: flex; flex-wrap: wrap; align-items: center; gap: 0.5rem 1rem }
.filters > input { flex: 1 1 11rem; width: auto; background-color: var(--card) }
.filters select { width: auto; background-color: var(--card) }
.summary { justify-content: space-between }
.summary p { margin: 0; font-size: 0.85rem; color: var(--muted-foreground) }
