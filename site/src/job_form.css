.task {
  display: flex;
  flex: 1;
  flex-flow: row wrap;
  gap: 0.5rem;
  align-items: center;
  max-width: none;
}

.task > input {
  flex: 1 1 8rem;
  width: 0;
}

.once-per {
  display: flex;
  gap: 0.4rem;
  align-items: center;
  color: var(--muted-foreground);
}
