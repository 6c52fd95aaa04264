.who { display: inline-grid }
.who a { font-weight: 600 }
.who .badge { justify-self: start }
.estimate { --gauge-size: 0.68rem; display: inline-flex; align-items: center; gap: 0.75rem }

@media (max-width: 30rem) {
  .estimate { width: 12.5rem }
}
