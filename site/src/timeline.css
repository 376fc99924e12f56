.cycles {
  display: grid;
  grid-template-columns: auto minmax(0, 1fr) auto;
  gap: 2px 0.6rem;
  margin: 0;
  padding: 0;
  color: var(--muted-foreground);
  font-size: 0.8rem;
  text-align: end;
}

@media screen {
  .cycles {
    max-height: 30rem;
    overflow-y: auto;
  }
}

.cycles li {
  display: grid;
  grid-column: 1 / -1;
  grid-template-columns: subgrid;
  margin: 0;
}

.lane {
  display: flex;
  overflow: hidden;
}

.runs-off { mask-image: linear-gradient(to right, black 85%, transparent) }

.lane span {
  flex: none;
  background-color: var(--color);
  box-shadow: inset -1px 0 var(--card);
}

.hatched {
  background-image: repeating-linear-gradient(135deg, transparent 0 2px, var(--card) 2px 4px);
}
