.notice {
  display: flex;
  flex-wrap: wrap;
  align-items: center;
  justify-content: space-between;
  gap: 0.4rem 1rem;
  padding: 0.45rem 0.5rem 0.45rem 1rem;
  border-radius: var(--radius);
  background: var(--warning-soft);
}

.notice p { flex: 1 1 8rem; max-width: none; margin: 0 }
.notice.problem { background: var(--destructive-soft) }
