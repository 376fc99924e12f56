.strip {
  display: block;
  width: 100%;
  min-width: 9rem;
  height: 36px;
  overflow: visible;
}

circle {
  fill: var(--color);
  fill-opacity: 0.8;
}

circle.excluded {
  fill: transparent;
  stroke: var(--muted-foreground);
}

.target {
  fill: var(--success-mark);
  fill-opacity: 0.16;
}

.axis { stroke: var(--border) }

.margin {
  stroke: var(--foreground);
  stroke-width: 3;
}

.legend svg {
  flex: none;
  width: 20px;
  height: 14px;
  margin-inline-end: 0.35rem;
}

/* Paper can't scroll, so the strip gives up its room to the figures. */
@media print {
  .strip { min-width: 4rem }
}
