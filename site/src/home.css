.wordmark {
  display: flex;
  gap: 0.5rem;
  align-items: center;
  padding-block: 0.5rem;
  color: var(--primary-text);
  font-size: 1.1rem;
  font-weight: 700;
}

.hero {
  display: grid;
  grid-template-columns: repeat(auto-fit, minmax(min(22rem, 100%), 1fr));
  gap: 2rem 3.5rem;
  align-items: center;
  padding-block: 0.5rem;
}

h1 {
  font-size: clamp(2rem, 5vw, 3.2rem);
  line-height: 1.08;
  letter-spacing: -0.03em;
}

.lead {
  color: var(--muted-foreground);
  font-size: 1.15rem;
}

.hero button { min-height: 2.75rem }

.hero button:not(.primary, .ghost) {
  border: 1px solid var(--input);
  background: var(--card);
}

figure { --gap: 0.6rem }
figcaption { margin: 0; text-align: center }

.studies b { white-space: nowrap }
.studies small { white-space: normal }

.how {
  display: grid;
  grid-template-columns: repeat(auto-fit, minmax(15rem, 1fr));
  gap: 1.5rem 2.5rem;
  margin: 0;
  padding: 0;
  list-style: none;
}

.how li {
  margin: 0;
  padding-top: 0.9rem;
  border-top: 2px solid var(--border);
}

.how h2::before {
  content: counter(list-item);
  margin-inline-end: 0.6rem;
  color: var(--primary-text);
}

.how p { color: var(--muted-foreground) }
