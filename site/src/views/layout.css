.frame { display: flex; max-width: 104rem; margin-inline: auto }
.content { flex: 1; min-width: 0; padding: 0 clamp(1rem, 2.5vw, 2.25rem) 5rem }
header { display: flex; flex-wrap: wrap; align-items: center; justify-content: space-between; gap: 0 1rem; padding-block: 1rem 1.5rem }
.name { display: flex; align-items: center; gap: 0.5rem; font-family: var(--font-heading); font-size: 1.1rem; font-weight: 700; color: inherit; text-decoration: none }
.name :global(svg) { color: var(--primary-text) }
main { display: flex; flex-direction: column; gap: 1rem }
aside {
  position: sticky;
  top: 0;
  display: flex;
  flex: none;
  flex-direction: column;
  gap: 1.5rem;
  width: 24rem;
  height: 100dvh;
  padding: 1.25rem;
  overflow-y: auto;
  border-inline: 1px solid var(--border);
  background: var(--card);
}

.dock {
  position: fixed;
  z-index: 5;
  inset: auto 0.75rem 0.75rem;
  display: none;
  gap: 0.75rem;
  height: auto;
  padding: 0.55rem 1rem;
  border-radius: 0.9rem;
  color: var(--background);
  background: var(--foreground);
  box-shadow: 0 4px 20px #0005;
}
.dock span { display: grid; flex: 1; text-align: start; line-height: 1.3 }
.dock small { color: inherit; opacity: 0.8 }
.sheet { position: relative; display: grid; grid-template-columns: minmax(0, 1fr); gap: 1.5rem }
.done { position: absolute; top: 0; right: 0 }

@media (width < 52rem) {
  aside { display: none }
  .dock { display: flex }
}
@media (52rem <= width < 75rem) {
  aside { width: 21rem }
}
