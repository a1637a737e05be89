.show {
  position: relative;
  display: flex;
  flex-direction: column;
  gap: 0.7rem;
  padding: 1rem;
  border: 1px solid var(--border);
  border-radius: 0.9rem;
  background: var(--card);
}
.show * { margin: 0 }
header { display: flex; align-items: start; gap: 0.8rem; min-height: 4rem }
h2 { font-size: 1.15rem; line-height: 1.3 }
header p { font-size: 0.85rem; line-height: 1.35 }
.tags { display: flex; flex-wrap: wrap; gap: 0.35rem }
.tag { padding: 0.1rem 0.55rem; border-radius: 1rem; font-size: 0.78rem; background: var(--muted) }
figcaption { display: flex; justify-content: space-between; font-size: 0.7rem; color: var(--muted-foreground) }
dl { display: grid; grid-template-columns: 2fr 3fr; gap: 0.75rem }
dt { font-size: 0.7rem; letter-spacing: 0.06em; text-transform: uppercase; color: var(--muted-foreground) }
.really { font-weight: 600 }
.show footer { display: flex; align-items: center; justify-content: space-between; gap: 0.75rem; margin-top: auto; padding-top: 0.7rem; border-top: 1px solid var(--border) }

/* The title's link covers the card, under its button. */
h2 a { color: inherit; text-decoration: none }
h2 a::after { position: absolute; inset: 0; content: "" }
.show:hover { border-color: var(--show) }
