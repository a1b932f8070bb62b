.help { width: 820px; max-width: calc(100vw - 24px) }
.columns { margin-block: 12px }
