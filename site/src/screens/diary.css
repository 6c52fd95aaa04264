.sheets { display: grid; grid-template-columns: repeat(auto-fill, minmax(min(28rem, 100%), 1fr)); align-items: start; gap: 1rem }
.missed, .no-room { border-color: var(--destructive) }
.no-room { grid-column: 1 / -1 }
.sheet header { display: flex; flex-wrap: wrap; align-items: center; justify-content: space-between; gap: 0.5rem }
h3 { margin: 0; font-size: 1.15rem; overflow-wrap: anywhere }
h3 small { margin-inline-start: 0.3rem; font-size: 0.9rem; font-weight: 400; white-space: nowrap }
h4 { margin: 0.75rem 0 0; padding: 0.35rem 0.6rem; border-radius: var(--radius); background: var(--secondary); font-size: 0.9rem }
ul { margin: 0; padding: 0; list-style: none }

.stop { display: flex; flex-wrap: wrap; align-items: center; gap: 0.5rem 1rem; margin: 0; padding: 0.7rem 0; break-inside: avoid }
.stop + .stop { border-top: 1px solid var(--border) }
.about { display: grid; flex: 1 1 16rem; gap: 0.1rem; min-width: 0; overflow-wrap: anywhere }
.name { color: inherit; font-size: 1.05rem; font-weight: 650; text-decoration: none }
.name:hover { text-decoration: underline }
.buttons { display: flex; flex-wrap: wrap; align-items: center; gap: 0.4rem }
