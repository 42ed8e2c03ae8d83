.photos { display: grid; grid-template-columns: repeat(auto-fill, minmax(8.5rem, 1fr)); gap: 0.5rem; margin: 0; padding: 0; list-style: none }
.photos li { position: relative; margin: 0 }
.photos img { display: block; width: 100%; aspect-ratio: 4 / 3; object-fit: cover; border-radius: var(--radius) }
.thumbnail { display: block; width: 100%; padding: 0 }
.remove { position: absolute; inset: 0.3rem 0.3rem auto auto }
.photo-drop { padding: 1rem; min-height: 0 }
.viewer { width: 60rem }
.viewer h2 { margin: 0 }
.frame { height: 70dvh; margin-top: 0.75rem }
