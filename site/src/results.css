.figure { color: var(--muted-foreground) }

.figure b {
  color: var(--foreground);
  font-size: 3.25rem;
  line-height: 1;
  letter-spacing: -0.03em;
}

.answer { align-items: stretch }
