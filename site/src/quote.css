.fields {
  display: grid;
  grid-template-columns: repeat(2, minmax(0, 1fr));
  gap: 1rem;
}

dl {
  display: flex;
  flex-wrap: wrap;
  gap: 0.75rem 1.5rem;
  justify-content: space-between;
  margin-top: auto;
  padding: 0.8rem 1rem;
  border-radius: var(--radius);
  background: var(--muted);
}

dl div { display: block }

dd {
  font-size: 1.5rem;
  font-weight: 700;
}
