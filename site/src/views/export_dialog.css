.export { width: 980px; max-width: calc(100vw - 24px) }
.export[open] { display: grid; grid-template-columns: minmax(0, 1fr); gap: 12px }

.omissions {
  max-height: 110px;
  margin: 0;
  padding: 8px 12px 8px 28px;
  overflow-y: auto;
  border-radius: var(--radius);
  background: color-mix(in srgb, var(--warning) 13%, transparent);
}

.omissions:not(:has(li)) { display: none }
.omissions li { margin: 0 }

.files { display: grid; grid-template: min(370px, 45dvh) / 220px minmax(0, 1fr); gap: 12px }
.files :global([role="tablist"]) { overflow-y: auto }
.files :global([role="tab"]) { flex: none; height: auto; padding-block: 5px; justify-content: start }

.entry { display: grid; min-width: 0; text-align: left }
.entry .name { overflow: hidden; font: 13px / 1.4 var(--mono); text-overflow: ellipsis }
.entry small { color: var(--muted-foreground); font-weight: 400 }

.preview { margin: 0; padding: 0; overflow: auto; border: 1px solid var(--border); border-radius: var(--radius) }
.more { padding: 0 12px }

footer { display: flex; flex-wrap: wrap; gap: 8px; justify-content: end; margin: 0 }

@media (max-width: 760px) {
  .files { grid-template: 150px 160px / minmax(0, 1fr) }
}
