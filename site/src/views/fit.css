.fit { display: grid; gap: 0.5rem; padding: 0.8rem 0.9rem; border-radius: 0.75rem; background: color-mix(in oklab, var(--status) 9%, transparent) }
h3 { margin: 0; font-size: 1rem; color: var(--status) }
p { margin: 0.15rem 0 0; font-size: 0.85rem; line-height: 1.4 }
.budget { position: relative; display: flex; height: 0.85rem; overflow: hidden; border-radius: 0.3rem; background: var(--card); outline: 1px solid var(--border) }
.budget span { border-right: 1px solid var(--card); background: var(--show) }
.budget i { position: absolute; inset: 0; border-left: 2px solid var(--foreground); background: repeating-linear-gradient(135deg, var(--card) 0 2px, transparent 2px 5px) }
button { justify-self: start; font-size: 0.85rem; text-align: start; text-decoration: underline; white-space: normal }
