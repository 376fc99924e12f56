.advice {
  display: flex;
  gap: 0.75rem;
  align-items: center;
  padding: 0.8rem 1rem;
  border-radius: var(--radius);
  background: var(--warning-soft);
  color: var(--warning);
}

.advice.trusted {
  background: var(--success-soft);
  color: var(--success);
}

.advice :global(svg) {
  flex: none;
  width: 1.75rem;
  height: 1.75rem;
}

.advice h2 { font-size: 1.2rem }
.advice p { color: var(--foreground) }

.time { white-space: nowrap }

.meters {
  display: grid;
  grid-template-columns: fit-content(40%) minmax(2rem, 1fr) auto auto;
  gap: 0.5rem 0.75rem;
  padding: 0;
}

.meters li {
  display: grid;
  grid-column: 1 / -1;
  grid-template-columns: subgrid;
  align-items: center;
  margin: 0;
  white-space: nowrap;
}

.name {
  overflow: hidden;
  text-overflow: ellipsis;
}

.count { text-align: end }
.badge { justify-content: center }

.track, .track span {
  display: block;
  height: 0.5rem;
  border-radius: 1rem;
  background: var(--accent);
}

.track span {
  background: var(--color);
  transition: width 200ms;
}
