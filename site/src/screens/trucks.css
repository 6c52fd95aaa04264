.fleet { display: grid; grid-template-columns: repeat(auto-fill, minmax(min(20rem, 100%), 1fr)); gap: 1.25rem }
.truck h2 { overflow-wrap: anywhere }
.picture { display: grid }
.idle .picture { opacity: 0.45; filter: grayscale(1) }
dl { display: grid; grid-template-columns: 1fr 1fr; gap: 0.5rem 1rem; margin: 0 }
dt { color: var(--muted-foreground); font-size: 0.85rem; font-weight: 400 }
dd { margin: 0; font-size: 1.2rem; font-weight: 650 }
