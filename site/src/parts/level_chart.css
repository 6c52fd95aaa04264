figure { --rains: color-mix(in srgb, var(--wet) 14%, transparent); margin: 0 }

.plot {
  position: relative;
  height: 11rem;
  margin: 1.4rem 0 2rem;
  border-top: 1px dashed var(--destructive);
  border-bottom: 1px solid var(--input);
  font-size: 0.75rem;
  white-space: nowrap;
}

svg { display: block; width: 100%; height: 100%; overflow: visible }
.rains { fill: var(--rains) }
.area { fill: color-mix(in srgb, var(--primary-text) 16%, transparent) }
polyline { fill: none; stroke: var(--primary-text); stroke-width: 2; stroke-linejoin: round; vector-effect: non-scaling-stroke }
.future { stroke-dasharray: 4 4 }

.plot > span { position: absolute }
.brim { bottom: calc(100% + 0.25rem); left: 0; color: var(--destructive) }
.tick { top: calc(100% + 0.25rem); translate: -50%; color: var(--muted-foreground) }
.today { top: 0; bottom: 0; border-left: 1px solid var(--foreground) }
.today span { position: absolute; right: 0.3rem; bottom: 0.15rem; font-weight: 650 }

.visit { width: 0.7rem; height: 0.7rem; border: 2px solid var(--foreground); border-radius: 50%; background: var(--foreground) }
.visit.partial { border-color: var(--warning-mark); background: var(--card) }
.plot .visit { translate: -50% -50% }

figcaption { display: flex; flex-wrap: wrap; gap: 0.2rem 1.25rem; color: var(--muted-foreground); font-size: 0.8rem }
figcaption span { display: inline-flex; align-items: center; gap: 0.4rem }
.key.line { width: 1.1rem; border-top: 2px solid var(--primary-text) }
.key.wet { width: 1.1rem; height: 0.8rem; background: var(--rains) }
