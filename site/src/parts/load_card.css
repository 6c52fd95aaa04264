.load {
  display: grid;
  grid-template-columns: minmax(0, 1fr) 10rem;
  align-content: start;
  align-items: center;
  gap: 0.4rem 0.5rem;
  margin: 0;
  padding: 0.75rem 1rem;
  border-radius: var(--radius);
  background: var(--secondary);
  break-inside: avoid;
}

figcaption { display: grid; margin: 0; color: inherit; overflow-wrap: anywhere }
ul, .fit { grid-column: 1 / -1 }
ul { display: grid; gap: 0.15rem; margin: 0; padding: 0; list-style: none }
li { display: flex; align-items: center; gap: 0.5rem; margin: 0 }
.number { white-space: nowrap }
.end { margin-inline-start: auto }

svg { width: 100%; max-width: 14rem; height: auto; justify-self: center }
.barrel { fill: var(--card); stroke: var(--muted-foreground); stroke-width: 2 }
.body { fill: var(--muted-foreground) }
.window { fill: var(--card) }
.tire { fill: var(--foreground); stroke: var(--secondary); stroke-width: 2 }

.band-0 { --band: light-dark(#14857f, #3fb5ad) }
.band-1 { --band: light-dark(#e0a133, #e6b455) }
.band-2 { --band: light-dark(#5272c4, #8aa4e8) }
.band-3 { --band: light-dark(#c4623f, #e08b6c) }
.band { fill: var(--band); stroke: var(--card); stroke-width: 1.5 }
.swatch { flex: none; width: 0.7rem; height: 0.7rem; border-radius: 3px; background: var(--band); print-color-adjust: exact }
