.tray { display: flex; flex-direction: column; gap: 0.7rem; outline: none }
header { display: flex; align-items: center; justify-content: space-between; min-height: 2rem }
h2 { margin: 0; font: 700 1.3rem var(--font-heading) }
.empty { border: 1px dashed var(--border); border-radius: 0.9rem }
.segmented { display: flex; width: 100% }
.segmented button { flex: 1 }
.pick { --cover: 2.5rem; display: flex; flex: 1; align-items: center; gap: 0.65rem; min-width: 0 }
.pick > div { display: grid; flex: 1; min-width: 0; font-size: 0.88rem; line-height: 1.3 }
.pick a { color: inherit; text-decoration: none }
.pick a:hover { text-decoration: underline }
.pick small { font-size: 0.75rem }
