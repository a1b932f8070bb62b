.hints { flex: 1 1 0; min-height: 150px; overflow-y: auto }

@media (max-width: 900px) {
  .hints { flex: none }
}

.hints:focus { outline: none }

.hint {
  display: grid;
  gap: 8px;
  padding: 10px 12px;
  border: 1px solid color-mix(in srgb, var(--paint) 25%, transparent);
  border-radius: var(--radius);
  background: color-mix(in srgb, var(--paint) 6%, var(--card));
  overflow-wrap: anywhere;
}

.hint footer { flex-wrap: nowrap }
.hint button { flex: none; border: 1px solid var(--input); background: var(--card) }
.hint button:hover { background: var(--muted) }
.hint.neutral { border-color: var(--border); background: var(--card) }
.gain, .example, .alteration { font-size: 13px }
.example code, .alteration code { white-space: pre-wrap }

.marks { display: flex; flex-wrap: wrap; gap: 4px 8px; margin: 0; padding: 0; font-size: 12px; list-style: none }
.marks li { margin: 0 }
.marks code { font-size: 12px; font-weight: 700 }
