.call { display: flex; flex-wrap: wrap; align-items: center; gap: 0.6rem 0.9rem; margin: 0; padding: 0.8rem 0; break-inside: avoid }
.call + .call { border-top: 1px solid var(--border) }
.about { display: grid; flex: 1 1 13rem; gap: 0.1rem; min-width: 0 }
.name { color: inherit; font-size: 1.05rem; font-weight: 650; text-decoration: none; overflow-wrap: anywhere }
.name:hover { text-decoration: underline }
.buttons { display: flex; flex-wrap: wrap; align-items: center; gap: 0.4rem; margin-inline-start: auto }

@media screen and (max-width: 30rem) {
  .buttons { flex: 1; justify-content: space-between; gap: 0.2rem }
  .record :global(span) { display: none }
}

@media print {
  .record { display: none }
}
