.sides {
  display: grid;
  grid-template-columns: minmax(0, 1fr);
  gap: 1rem 2.5rem;
  align-items: start;
}

@media (min-width: 56rem) {
  .sides { grid-template-columns: 16rem minmax(0, 1fr) }
}

.own-pace { display: inline-flex }
.own-pace input { text-align: end }
.own-pace input:not(:placeholder-shown) { font-weight: 700 }

.sum { padding-top: 0.75rem }
