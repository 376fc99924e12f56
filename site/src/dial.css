.dial {
  position: relative;
  width: clamp(14rem, 100vh - 28rem, 22rem);
  max-width: 90%;
  margin: 0 auto 0.5rem;
  container-type: inline-size;
}

/* On the shortest phones the dial gives way, so that the big button below it stays in sight. */
@media (orientation: portrait) and (max-height: 35rem) {
  .dial { width: clamp(7.5rem, 100svh - 20.5rem, 14rem) }
  .next { align-self: start }
}

svg {
  display: block;
  fill: none;
  rotate: -90deg;
}

.ticks {
  stroke: #ffffff38;
  stroke-dasharray: 0.08 0.92;
  stroke-width: 3;
}

.hand { fill: #f3f7f5 }

.arc {
  stroke: var(--color);
  stroke-width: 4;
  opacity: 0.55;
  transition: stroke-width 120ms, opacity 120ms;
}

.arc.current {
  stroke-width: 12;
  opacity: 1;
}

.face {
  position: absolute;
  inset: 20% 17%;
  display: grid;
  grid-template: minmax(0, 1fr) auto minmax(0, 1fr) / minmax(0, 1fr);
  text-align: center;
}

.doing, .next {
  max-height: 2lh;
  overflow: hidden;
  line-height: 1.2;
}

.doing {
  align-self: end;
  font-size: max(0.8rem, 6.5cqi);
  font-weight: 700;
}

.time {
  font-size: 22cqi;
  font-weight: 700;
  line-height: 1.15;
  letter-spacing: -0.03em;
  white-space: nowrap;
}

.time.aside { color: #fcd34d }

.next {
  color: #a9c2be;
  font-size: max(0.8rem, 4.5cqi);
}
