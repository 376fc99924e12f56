.worker-menu {
  display: inline-grid;
  grid-template-columns: minmax(0, max-content);
}

.chosen {
  overflow: hidden;
  text-overflow: ellipsis;
}

.choice {
  white-space: normal;
  overflow-wrap: anywhere;
}

/* While it can't be changed, it still has to say who it is. */
.worker-menu > :global(button:disabled) {
  border-color: transparent;
  background: none;
  box-shadow: none;
  color: inherit;
  opacity: 1;
}

.worker-menu > :global(button:disabled svg) { visibility: hidden }
