.frame { display: flex; max-width: 104rem; margin-inline: auto }
.content { flex: 1; min-width: 0; padding: 0 clamp(1rem, 2.5vw, 2.25rem) 5rem }
header { display: flex; flex-wrap: wrap; align-items: center; justify-content: space-between; gap: 0 1rem; padding-block: 1rem 1.5rem }
.name { display: flex; align-items: center; gap: 0.5rem; font-family: var(--font-heading); font-size: 1.1rem; font-weight: 700; color: inherit; text-decoration: none }
.name :global(svg) { color: var(--primary-text) }
main { display: flex; flex-direction: column; gap: 1rem }
aside {
  position: sticky;
  top: 0;
  display: flex;
  flex: none;
  flex-direction: column;
  gap: 1.5rem;
  width: 24rem;
  height: 100dvh;
  padding: 1.25rem;
  overflow-y: auto;
  border-inline: 1px solid var(--border);
  background: var(--card);
}
