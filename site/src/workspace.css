main { gap: 0.75rem }

/* An open menu's backdrop covers everything. While the watch runs, this one takes its place, and
   lies beneath the watch's buttons. */
.timing :global(.floating-backdrop) { pointer-events: none !important }

.timing:has(:global(.floating-backdrop))::before {
  content: "";
  position: fixed;
  inset: 0;
  z-index: 1;
}

header {
  display: flex;
  gap: 0.5rem;
  align-items: center;
}

h1 {
  flex: 1;
  overflow: hidden;
  font-size: 1.3rem;
  text-overflow: ellipsis;
  white-space: nowrap;
}
