section { max-width: 44rem }
dl { display: grid; grid-template-columns: auto 1fr; gap: 0.75rem 1rem }
dt, dd { margin: 0 }
