.wordmark {
  display: flex;
  gap: 0.5rem;
  align-items: center;
  padding-block: 0.5rem;
  color: var(--primary-text);
  font-size: 1.1rem;
  font-weight: 700;
}

.hero {
  display: grid;
  grid-template-columns: repeat(auto-fit, minmax(min(22rem, 100%), 1fr));
  gap: 2rem 3.5rem;
  align-items: center;
  padding-block: clamp(0rem, 3vw, 2.5rem);
}

h1 {
  font-size: clamp(2rem, 5vw, 3.2rem);
  line-height: 1.08;
  letter-spacing: -0.03em;
}

.lead {
  color: var(--muted-foreground);
  font-size: 1.15rem;
}

.hero button { min-height: 2.75rem }
