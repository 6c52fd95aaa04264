.tank { display: grid; grid-template-columns: minmax(0, 1fr); gap: 1.25rem }
.tank > * { margin: 0 }
header { display: flex; flex-wrap: wrap; align-items: start; justify-content: space-between; gap: 0.75rem }
.estimate { display: flex; flex-wrap: wrap; align-items: center; gap: 1rem 2rem }
.level { --gauge-size: 1.25rem; display: flex; flex: 1 1 22rem; align-items: center; gap: 1rem }
.level :global(strong) { font-size: 1.25rem }
.level p { margin: 0.2rem 0 0 }

.rates { display: flex; flex: 0 1 21rem; gap: 0.6rem; margin: 0 }
.rates .dry { --season: var(--dry) }
.rates .wet { --season: var(--wet) }

.rates div {
  flex: 1;
  padding: 0.7rem 0.9rem;
  border-radius: var(--radius);
  background: color-mix(in srgb, var(--season) 10%, transparent);
}

.rates dt { display: flex; align-items: center; gap: 0.35rem; color: var(--season); font-size: 0.85rem; font-weight: 600 }
.rates dd { margin: 0; white-space: nowrap }
.rates b { font-size: 1.4rem }
.reasons { max-width: none; padding-inline-start: 0.8rem; border-inline-start: 3px solid var(--primary-text) }
