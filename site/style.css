@import "stet/look";

@palette { color: #0f766e; gray: warm }

:root {
  --radius: 10px;
  --font-size: 15px;
}

html, body {
  background: var(--sidebar);
  font-variant-numeric: tabular-nums;
}

.page {
  display: grid;
  grid-template-columns: minmax(0, 1fr);
  gap: 1.25rem;
  max-width: 74rem;
  margin-inline: auto;
  padding: 1rem clamp(0.75rem, 3vw, 2rem) 3rem;
  outline: none;
}

/* Gaps space the page, in place of the margins that the look gives to prose. */
:where(.page) :where(h1, h2, p, ul, dl, figure) { margin: 0 }

/* A task's name may be one long word, such as a part's number. */
.page :is(p, li, .wrap) { overflow-wrap: anywhere }

.card { min-width: 0 }
.card hgroup p { max-width: 48rem }

/* On a narrow screen, a toast at the bottom would cover the watch's buttons and cost a tap. */
@media (max-width: 60rem) {
  .toasts { --toasts-inset: 1rem 1rem auto auto }
}

/* Two cards that sit side by side when there's room. */
.pair {
  display: grid;
  grid-template-columns: repeat(auto-fit, minmax(min(26rem, 100%), 1fr));
  gap: 1rem;
  align-items: start;
}

/* A few fields, beside the table that they bear on. */
.sides {
  display: grid;
  grid-template-columns: minmax(0, 1fr);
  gap: 1rem 2.5rem;
  align-items: start;
}

@media (min-width: 56rem) {
  .sides { grid-template-columns: 16rem minmax(0, 1fr) }
}

/* Each step keeps one color in every list and drawing. Amber is kept for the chores. */
.color-1 { --color: #14a394 }
.color-2 { --color: #4f86e8 }
.color-3 { --color: #a272e0 }
.color-4 { --color: #e2679a }
.color-5 { --color: #6aa832 }
.color-6 { --color: #27a8cf }
.color-chore { --color: #e59a1c }
.color-none { --color: #98928b }

.swatch {
  display: inline-block;
  flex: none;
  width: 0.7em;
  height: 0.7em;
  margin-inline-end: 0.5em;
  border-radius: 0.2em;
  background: var(--color);
}

/* A whole and its parts, each of which is sized by its flex-grow. */
.bar {
  display: flex;
  gap: 2px;
  height: 1.25rem;
  overflow: hidden;
  border-radius: 0.4rem;
}

.bar > * { background-color: var(--color) }

/* A field for a short number. */
.short { width: 6rem }

/* Figures in a column, the last of which is their total. */
.sum { display: block }

.sum > div {
  display: flex;
  gap: 1rem;
  justify-content: space-between;
  padding-block: 0.25rem;
}

.sum dt { font-size: inherit }

.sum dd {
  margin: 0;
  white-space: nowrap;
}

.sum > :last-child {
  margin-top: 0.25rem;
  border-top: 2px solid var(--foreground);
}

.sum > :last-child > * {
  color: var(--foreground);
  font-weight: 700;
}

.legend {
  display: flex;
  flex-wrap: wrap;
  gap: 0.25rem 1.25rem;
  padding: 0;
  color: var(--muted-foreground);
  font-size: 0.85rem;
}

.legend li {
  display: flex;
  align-items: center;
  margin: 0;
}

@media print {
  html, body { background: none; print-color-adjust: exact }
  [role="tablist"], .page > header :is(a, button) { display: none }
  .card { break-inside: avoid }
}
