dl {
  display: flex;
  flex-wrap: wrap;
  gap: 0.5rem 1.5rem;
}

dl div { display: block }
dd { font-size: 1.2rem; font-weight: 700 }
