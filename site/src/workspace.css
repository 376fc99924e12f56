main { gap: 0.75rem }

header {
  display: flex;
  gap: 0.5rem;
  align-items: center;
}

h1 {
  flex: 1;
  overflow: hidden;
  font-size: 1.3rem;
  text-overflow: ellipsis;
  white-space: nowrap;
}
