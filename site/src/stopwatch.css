.stopwatch {
  display: grid;
  grid-template-columns: minmax(0, 1fr);
  gap: 0.5rem;
  padding: 1rem 1rem 0.6rem;
  border-radius: 1.25rem;
  background: radial-gradient(circle at 50% 28%, #1d3a39, #0f1f20 65%);
  color: #f3f7f5;
  /* Quick taps mustn't zoom the page or select its words. */
  touch-action: manipulation;
  user-select: none;
}

header, footer, .keys {
  display: flex;
  gap: 0.5rem;
}

header {
  justify-content: space-between;
  color: #a9c2be;
}

header b { color: #f3f7f5 }

.watching {
  display: flex;
  gap: 0.5rem;
  align-items: baseline;
}

.watching > :first-child { color: #a9c2be }

/* A finger that slips sideways, or lands beside another, mustn't pan or zoom the page. */
button { touch-action: pan-y }

.tap {
  height: 4.25rem;
  border: 0;
  border-radius: 0.9rem;
  background: #5eead4;
  color: #062a26;
  font-size: 1.3rem;
  font-weight: 700;
}

.tap:active { background: #ccfbf1 }

.keys { flex-wrap: wrap }

.keys button {
  flex: 1 1 30%;
  min-width: 0;
  min-height: 3rem;
  padding-inline: 0.4rem;
  border: 1px solid #ffffff2b;
  background: #ffffff12;
}

.keys .chore {
  flex-basis: 45%;
  border-color: #e59a1c80;
}

.keys [aria-pressed="true"] {
  background: #fcd34d;
  color: #2b1d00;
}

.name {
  overflow: hidden;
  text-overflow: ellipsis;
  white-space: nowrap;
}

.cap :global(kbd) {
  border-color: currentColor;
  background: none;
  color: inherit;
  opacity: 0.9;
}

@media (max-width: 30rem) {
  .cap { display: none }
}

.guide {
  display: grid;
  grid-template-columns: repeat(auto-fit, minmax(14rem, 1fr));
  gap: 1rem 1.5rem;
  padding: 0.5rem;
  font-size: 0.9rem;
}

.guide div { display: block }

.guide dt {
  color: var(--foreground);
  font-weight: 700;
}

.guide dd { color: var(--muted-foreground) }
