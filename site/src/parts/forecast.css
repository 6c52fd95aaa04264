.when-full { display: inline-flex; flex-wrap: wrap; align-items: center; gap: 0.15rem 0.6rem }
strong { font-weight: 600 }
strong.full { color: var(--destructive) }
strong.soon { color: var(--warning) }

.basis {
  display: inline-flex;
  align-items: center;
  gap: 0.25rem;
  padding: 0.05rem 0.5rem 0.05rem 0.35rem;
  border: 1px dashed var(--input);
  border-radius: 1rem;
  color: var(--muted-foreground);
  font-size: 0.75rem;
  font-weight: 500;
  white-space: nowrap;
}

.basis :global(svg) { width: 0.85rem; height: 0.85rem }
.basis.own { border-color: transparent; background: var(--selected); color: var(--primary-text) }
.basis.partly_own { border-color: currentColor; color: var(--primary-text) }

.gauge {
  --tone: var(--primary-text);
  position: relative;
  display: inline-grid;
  flex: none;
  place-items: center;
  width: 3.7em;
  height: 3.4em;
  overflow: hidden;
  border: 2px solid var(--tone);
  border-radius: 0.25em 0.25em 0.9em 0.9em;
  background: var(--card);
  font-size: var(--gauge-size, 0.8rem);
}

.gauge.full { --tone: var(--destructive) }
.gauge.soon { --tone: var(--warning-mark) }
.gauge b { position: relative; color: var(--foreground); font-variant-numeric: tabular-nums }

.contents {
  position: absolute;
  inset: auto 0 0;
  background: color-mix(in srgb, var(--tone) 28%, transparent);
}

@media (prefers-reduced-motion: no-preference) {
  .contents { transition: height 0.7s ease-out }
}
