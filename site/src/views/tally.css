.totals-tally { display: flex; flex: none; gap: 8px; align-items: center; margin-block: -4px; margin-inline-start: auto }
.counts { display: flex; gap: 4px }

.checks { flex: 1; margin: 0; min-height: 0; border-width: 1px 0 0; border-radius: 0; font-size: 12.5px }
.checks :global(:is(td, th)) { height: 28px; padding: 2px 10px }
.figure, .row-link { font: 12px var(--mono) }
