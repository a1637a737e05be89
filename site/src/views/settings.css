section { display: flex; flex-direction: column; gap: 0.6rem }
h2 { margin: 0; font: 700 1.3rem var(--font-heading) }
.reading { display: flex; justify-content: space-between; font-weight: 400 }
.segmented { display: flex; width: 100% }
.segmented button { flex: 1; padding-inline: 0 }
.give-up { display: flex; align-items: center; justify-content: space-between; font-weight: 400 }
.give-up select { width: auto }
