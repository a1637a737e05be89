.cover {
  display: grid;
  flex: none;
  place-items: center;
  width: var(--cover, 3.5rem);
  aspect-ratio: 1;
  border-radius: 20%;
  color: oklch(0.97 0.03 var(--hue));
  background:
    repeating-radial-gradient(circle at 100% 100%, #fff2 0 4%, transparent 5% 16%),
    linear-gradient(150deg, oklch(0.6 0.14 var(--hue)), oklch(0.36 0.1 calc(var(--hue) + 25)));
}
.cover :global(svg) { width: 52%; height: 52%; stroke-width: 1.6 }

.verdict {
  padding: 0.1rem 0.55rem;
  border-radius: 1rem;
  font-size: 0.78rem;
  font-weight: 600;
  white-space: nowrap;
  color: var(--status);
  background: color-mix(in oklab, var(--status) 12%, transparent);
}
