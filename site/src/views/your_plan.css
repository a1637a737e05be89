.plan { display: flex; flex-direction: column; gap: 1rem; max-width: 46rem }
.back { align-self: start; font-size: 0.88rem; text-decoration: none }
h1 { font-size: clamp(1.6rem, 4vw, 2.4rem); line-height: 1.1 }
p { margin: 0 }
hgroup p { margin-top: 0.4rem }
.empty { border: 1px dashed var(--border); border-radius: 0.9rem }

section { display: flex; flex-direction: column; gap: 0.9rem }
header, footer { display: flex; flex-wrap: wrap; align-items: baseline; justify-content: space-between; gap: 0 1rem }
header span { font-size: 0.85rem }
footer { padding-top: 0.7rem; border-top: 1px solid var(--border) }
h3 { --cover: 1.75rem; display: flex; align-items: center; gap: 0.6rem; margin: 0 0 0.2rem; font-size: 1rem }
h3 a { color: inherit; text-decoration: none }
h3 a:hover { text-decoration: underline }

ul { margin: 0; padding: 0; list-style: none }
li { margin: 0 }
.line { display: flex; align-items: start; gap: 0.6rem; padding: 0.35rem 0 0.35rem 2.35rem; font-size: 0.95rem; font-weight: 400; line-height: 1.4 }
.what { display: grid; flex: 1; min-width: 0 }
.what small { font-size: 0.82rem; color: var(--show) }
.minutes { flex: none; font-variant-numeric: tabular-nums; color: var(--muted-foreground) }
.expected .what { font-style: italic; color: var(--muted-foreground) }

label.line { padding-inline-start: 0; cursor: pointer }
.line input { flex: none; width: 1.25rem; height: 1.25rem; margin: 0.05rem 0.25rem 0 }
.ticked :is(.title, small, .minutes) { text-decoration: line-through; color: var(--muted-foreground) }
@media (pointer: coarse) {
  label.line { padding-block: 0.6rem }
}
