.answer { min-width: 7.6rem; justify-content: space-between }
.answer[data-answer="booked"] { background: var(--success-soft); color: var(--success) }
.answer[data-answer="no_answer"] { background: var(--warning-soft); color: var(--warning) }
