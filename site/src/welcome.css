.welcome { display: grid; gap: 1.75rem 4rem; align-content: center; max-width: 62rem; min-height: 100dvh; margin-inline: auto; padding: 2rem 1.25rem }
@media (min-width: 52rem) {
  .welcome { grid-template-columns: 1fr 23rem }
  .entry { grid-area: 1 / 2 / 3; align-self: center }
}
.pitch { display: grid; gap: 0.75rem }
h1 { margin: 0.5rem 0 0; font-size: clamp(2rem, 6vw, 3rem); line-height: 1.1 }
.lead { margin: 0; font-size: 1.15rem; color: var(--muted-foreground) }
.steps { display: grid; gap: 0.9rem; margin: 0; padding: 0; list-style: none; font-size: 1rem }
.steps li { display: grid; grid-template-columns: auto 1fr; gap: 0.8rem; margin: 0 }
.steps :global(svg) { width: 1.4rem; height: 1.4rem; color: var(--primary-text) }

.street { width: min(22rem, 100%); height: auto }
.wall { fill: light-dark(#eadfcd, #5b5346) }
.roof { fill: #b9563a }
.tarp { fill: #2478c4 }
.opening { fill: light-dark(#7b6d5b, #2a2620) }
.lit { fill: #f4b942 }
.rafters { fill: none; stroke: #8d7c66; stroke-width: 3; stroke-linecap: round }
