.results { display: grid; grid-template-columns: minmax(0, 1fr) min(340px, 42%); height: 100% }

section { display: flex; flex-direction: column; min-height: 0 }
header { display: flex; gap: 8px; align-items: center; padding: 9px 14px }
.parsed header:has(:global(.totals-tally)) { flex-wrap: wrap; row-gap: 12px }
h2 { overflow: hidden; white-space: nowrap; text-overflow: ellipsis }

.tally { flex: none; font-size: 13px }
.rows { flex: 1; margin: 0; min-height: 0; border-width: 1px 0 0; border-radius: 0; font-size: 12.5px }
.rows :global(:is(td, th)) { height: 28px; padding: 2px 12px }
.value { font: 12px var(--mono); white-space: pre }

.strays { border-left: 1px solid var(--border) }
.strays ul { flex: 1; margin: 0; padding: 0; overflow-y: auto; border-top: 1px solid var(--border); list-style: none }
.strays li { margin: 0 }

.stray {
  display: grid;
  grid-template-columns: minmax(24px, auto) minmax(0, 1fr);
  gap: 0 10px;
  align-items: baseline;
  width: 100%;
  padding: 5px 14px 5px 8px;
  border-radius: 0;
  font-size: 12.5px;
  outline-offset: -2px;
}

.stray:hover { background: var(--muted) }
.number { color: var(--bad); font: 700 11px var(--mono); text-align: right }
.reason { overflow-wrap: anywhere; white-space: pre-wrap }
.padding :is(.number, .reason) { color: var(--muted-foreground); font-weight: 400 }

.raw {
  grid-column: 2;
  overflow: hidden;
  color: var(--muted-foreground);
  font: 11px / 16px var(--mono);
  white-space: pre;
  text-overflow: ellipsis;
}

.all-fit { display: flex; flex: 1; gap: 8px; align-items: center; justify-content: center; color: var(--success-text) }

@media (max-width: 900px) {
  .results { grid-template: 300px 300px / minmax(0, 1fr) }
  .strays { border-top: 1px solid var(--border); border-left: 0 }
}
