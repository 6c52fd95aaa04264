.answer { min-width: 7.6rem; justify-content: space-between }
.answer[data-answer="book"] { background: var(--success-soft); color: var(--success) }
.answer[data-answer="no_answer"] { background: var(--warning-soft); color: var(--warning) }

@media screen and (max-width: 30rem) {
  .answers { flex-wrap: nowrap }
  .answers button { flex: 1; padding-inline: 0.4rem }
  .answers :global(svg) { display: none }
  .answer { min-width: 0; padding-inline: 0.5rem }
}
