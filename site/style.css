@import "stet/look";

@palette { color: #b8432a; gray: warm }

:root {
  --font-heading: "Iowan Old Style", Charter, Georgia, "Liberation Serif", serif;
  --rerun: light-dark(#a39c94, #7d766f);
  --trailer: light-dark(#e0a012, #e8b64a);
  --break: light-dark(#3a70b812, #8ab8f514);
}

body { min-height: 100dvh; background: light-dark(#f8f4ed, #171412) }

.tinted { --show: light-dark(oklch(0.52 0.13 var(--hue)), oklch(0.75 0.12 var(--hue))) }

/* Each status has one color, wherever it's shown. */
.unstarted { --status: light-dark(#6b645d, #b3aba3) }
.releasing { --status: light-dark(#1b7444, #63cf93) }
.on_break { --status: light-dark(#2563b0, #85b5f5) }
.overdue { --status: light-dark(#96590a, #efb654) }
.abandoned { --status: light-dark(#b52f35, #f58c8c) }
.finished { --status: light-dark(#6c46b3, #bda2f2) }

.panel { padding: 1.1rem 1.25rem; border: 1px solid var(--border); border-radius: 0.9rem; background: var(--card) }
.panel h2 { margin: 0; font: 700 1.3rem var(--font-heading) }
