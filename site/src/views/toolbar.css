.toolbar {
  display: flex;
  gap: 8px;
  align-items: center;
  padding: 8px 12px;
  border-bottom: 1px solid var(--border);
}

.tools { display: flex; flex-wrap: wrap; gap: 5px }
.history { --gap: 0px; flex-wrap: nowrap }

.tool { gap: 7px; padding-inline: 10px }

.tool[aria-pressed="true"] {
  border-color: var(--paint);
  background: var(--paint);
  color: var(--on-paint);
}

.tool[aria-pressed="true"] .swatch { background: var(--on-paint) }
.tool kbd { padding: 0; border: 0; background: none; box-shadow: none; color: inherit; opacity: 0.7 }

@media (max-width: 760px) {
  .toolbar { gap: 2px; padding-inline: 8px 2px }
  .tools { gap: 4px }
  .tool { gap: 5px; padding-inline: 7px; font-size: 13px }
}
