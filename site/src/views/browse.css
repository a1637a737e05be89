h1 { font-size: clamp(1.9rem, 4vw, 2.7rem); line-height: 1.1 }
h1 em { color: var(--primary-text) }
hgroup p { max-width: 42rem; margin-top: 0.5rem; font-size: 1.02rem }
.shows { display: grid; grid-template-columns: repeat(auto-fill, minmax(min(20rem, 100%), 1fr)); gap: 1rem }
