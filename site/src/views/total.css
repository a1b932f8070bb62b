.total { display: grid; gap: 6px; justify-items: start; font-size: 13px; overflow-wrap: anywhere }
.total:focus { outline: none }
.row { --gap: 6px }
.offer { height: auto; max-width: 100%; padding-block: 4px; text-align: start; white-space: normal }
.offer :global(svg) { flex: none; color: var(--success-text) }
