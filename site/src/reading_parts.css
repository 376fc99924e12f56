.latest h2 { margin-bottom: 0.4rem }
.latest ul { padding: 0 }

.latest li {
  display: flex;
  gap: 0.5rem;
  align-items: center;
  margin: 0;
  padding-block: 0.1rem;
  white-space: nowrap;
}

.latest li + li { border-top: 1px solid var(--border) }

.name {
  flex: 1;
  overflow: hidden;
  text-overflow: ellipsis;
}

b {
  min-width: 4rem;
  text-align: end;
}

.choice {
  padding-block: 0.25rem;
  white-space: normal;
  overflow-wrap: anywhere;
}
