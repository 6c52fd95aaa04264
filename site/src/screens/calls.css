.overview, .round { display: grid; grid-template-columns: minmax(0, 1fr) 20rem; gap: 0.5rem 1.5rem }

.next {
  --gauge-size: 1.35rem;
  display: grid;
  grid-template-columns: auto minmax(0, 1fr);
  align-content: center;
  align-items: center;
  gap: 1rem 1.25rem;
  padding: 1.4rem 1.5rem;
  border: 1px solid color-mix(in srgb, var(--primary-text) 35%, transparent);
  border-radius: calc(var(--radius) * 1.5);
  background: color-mix(in srgb, var(--primary-text) 7%, var(--card));
}

.who { display: grid; gap: 0.2rem }
.who > * { margin: 0 }
.who h2 { font-size: 1.7rem; overflow-wrap: anywhere }
.who a { color: inherit; text-decoration: none }
.eyebrow { color: var(--primary-text); font-size: 0.8rem; font-weight: 650; letter-spacing: 0.06em; text-transform: uppercase }
.done { width: 3rem; height: 3rem; color: var(--primary-text) }
.actions { grid-column: 1 / -1 }

.totals { display: grid; grid-template-columns: 1fr 1.4fr; align-content: center; gap: 1rem; margin: 0 }
.totals div { padding-inline-start: 0.8rem; border-inline-start: 2px solid var(--border) }
.totals dt { color: var(--muted-foreground); font-size: 0.85rem; font-weight: 400 }
.totals dd { margin: 0; font-size: 1.6rem; font-weight: 650; white-space: nowrap }

.empty .row { margin-top: 1rem }
.round { align-items: start }
.round h2 { grid-column: 1 / -1 }
.round h2 small { margin-inline-start: 0.4rem; font-size: 0.9rem; font-weight: 400 }
.calls { margin: 0; padding: 0; list-style: none }
.loads { display: grid; grid-template-columns: repeat(auto-fit, minmax(min(17rem, 100%), 1fr)); gap: 0.75rem }
.former summary { font-weight: 600 }
.former ul { columns: 14rem; padding: 0; list-style: none; overflow-wrap: anywhere }
.former li { padding-block: 0.3rem; break-inside: avoid }

@media screen and (max-width: 56rem) {
  .overview, .round { grid-template-columns: minmax(0, 1fr) }
  .overview { gap: 1rem }
  .next { --gauge-size: 1.05rem; padding: 1rem }
  .totals { grid-template-columns: repeat(4, auto); gap: 0.5rem }
  .totals dd { font-size: 1.15rem }
}

@media screen and (max-width: 30rem) {
  .actions > :global(*) { flex: 1 1 auto }
  .actions > .end { flex-basis: 100% }
}

@media print {
  .overview { display: none }
  .round { grid-template-columns: minmax(0, 1fr) 17rem }
}
