.frame { display: flex; max-width: 104rem; margin-inline: auto }
.content { flex: 1; min-width: 0; padding: 0 clamp(1rem, 2.5vw, 2.25rem) 5rem }
header { display: flex; flex-wrap: wrap; align-items: center; justify-content: space-between; gap: 0 1rem; padding-block: 1rem 1.5rem }
.name { display: flex; align-items: center; gap: 0.5rem; font-family: var(--font-heading); font-size: 1.1rem; font-weight: 700; color: inherit; text-decoration: none }
.name :global(svg) { color: var(--primary-text) }
main { display: flex; flex-direction: column; gap: 1rem }
