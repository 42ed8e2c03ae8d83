.fund { display: grid; gap: 0.75rem }
.fund-bar { display: flex; height: 0.875rem; overflow: hidden; border-radius: 999px; background: var(--muted); box-shadow: inset 0 0 0 1px var(--border); print-color-adjust: exact }
.swatch { display: inline-block; width: 0.65rem; height: 0.65rem; margin-inline-end: 0.4rem; border-radius: 3px }
.accepted { background: var(--primary) }
.held { background: var(--held) }
.paid { background: var(--muted-foreground) }
.marked { background: repeating-linear-gradient(135deg, var(--fits) 0 4px, color-mix(in srgb, var(--fits) 55%, transparent) 4px 8px) }
