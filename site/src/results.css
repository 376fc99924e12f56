.figure { color: var(--muted-foreground) }

.figure b {
  margin-inline-end: 0.25rem;
  color: var(--foreground);
  font-size: 3.25rem;
  line-height: 1;
  letter-spacing: -0.03em;
}

.answer { align-items: stretch }
