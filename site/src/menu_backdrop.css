/* `.floating-backdrop` is an open menu's own backdrop. */
:global(main):has(> .backdrop) :global(.floating-backdrop) { pointer-events: none !important }

.backdrop {
  display: none;
  position: fixed;
  inset: 0;
  z-index: 1;
}

:global(main:has(.floating-backdrop)) > .backdrop { display: block }

:global(.above-menu-backdrop:enabled) {
  position: relative;
  z-index: 2;
}
