.cards { display: grid; grid-template-columns: repeat(auto-fill, minmax(min(22rem, 100%), 1fr)); gap: 1rem; padding: 0; list-style: none }
.cards > li { position: relative; display: flex; flex-direction: column; margin: 0; overflow-wrap: anywhere }
.cards > li:hover { border-color: var(--primary) }
.title { display: flex; justify-content: space-between; align-items: start; gap: 0.75rem }
.title h2 { margin: 0 }

/* The title's link covers its whole card. */
.cover { color: inherit; text-decoration: none }
.cover::after { content: ""; position: absolute; inset: 0 }

.progress { display: grid; grid-template-columns: repeat(4, 1fr); gap: 4px; width: 100%; margin: auto 0 0; padding: 0; list-style: none; font-size: 0.75rem; color: var(--muted-foreground) }
.progress li { margin: 0; padding-top: 0.3rem; border-top: 5px solid var(--border) }
.progress .passed { border-color: var(--primary); color: var(--foreground) }
