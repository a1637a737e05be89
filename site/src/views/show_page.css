.dossier { display: flex; flex-direction: column; gap: 1rem }
.back { align-self: start; font-size: 0.88rem; text-decoration: none }
header { --cover: clamp(4rem, 10vw, 6rem); display: flex; align-items: center; gap: 1.25rem }
hgroup { flex: 1 }
h1 { font-size: clamp(1.6rem, 4vw, 2.4rem); line-height: 1.1 }
hgroup p { margin: 0.2rem 0 0 }
.listing { font-size: 0.82rem }
.findings { display: grid; grid-template-columns: repeat(auto-fit, minmax(10rem, 1fr)); gap: 0.75rem; margin: 0 }
.findings:empty { display: none }
.findings .panel { padding: 0.9rem 1rem }
dt { font-size: 0.7rem; letter-spacing: 0.06em; text-transform: uppercase; color: var(--muted-foreground) }
dd { margin: 0.15rem 0 0 }
dd.muted { font-size: 0.82rem; line-height: 1.35 }
