.chart { display: grid; grid-template-columns: repeat(12, minmax(0, 1fr)); gap: clamp(2px, 1vw, 0.75rem); margin: 0; padding: 0; list-style: none; text-align: center; font-size: clamp(0.65rem, 2.6vw, 0.875rem) }
.chart li { margin: 0 }
.chart span { color: var(--muted-foreground) }
.column { display: flex; flex-direction: column; justify-content: end; height: 7rem; margin-block: 1.5rem 0.25rem; border-bottom: 1px solid var(--border) }
.column i { flex: none; border-radius: 4px 4px 0 0; background: var(--primary); print-color-adjust: exact }
