.worker {
  display: flex;
  flex-flow: row wrap;
  gap: 0.5rem;
  align-items: center;
  max-width: 33rem;
}

.worker > input {
  flex: 1 1 6rem;
  width: 0;
}

.worker > p { flex-basis: 100% }
