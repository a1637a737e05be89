p { display: grid; margin: 0; line-height: 1.35 }
b { font-weight: 600 }
small { font-size: 0.78rem; color: var(--muted-foreground) }
.never { color: var(--primary-text) }
button { position: relative; flex: none }
button.chosen { border-color: transparent; color: var(--card); background: var(--show) }
