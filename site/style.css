@import "stet/look";

@palette { color: #27597a; gray: warm; buttons: ink }

:root {
  --spacing: 3.5px;
  --font-size: 14px;
  --mono: ui-monospace, "SF Mono", "Cascadia Mono", Menlo, Consolas, "DejaVu Sans Mono", monospace;
  --on-paint: light-dark(#fff, #14110e);
  --profile-digits: light-dark(#5d6b78, #aab7c2);
  --profile-others: light-dark(#d8c3a0, #7a6948);

  /* No paint is red, so that red always means a failure. */
  --bad: light-dark(#cf2318, #ff7a6e);
  --bad-wash: light-dark(#ffd3cd, #64201a);
  --bad-ink: light-dark(#97130a, #ffd9d4);
}

.date { --paint: light-dark(#7048c8, #b79bfa) }
.amount { --paint: light-dark(#117a4d, #5fd39c) }
.code { --paint: light-dark(#1a6cc0, #7ab8f7) }
.text { --paint: light-dark(#9a6a00, #edc15a) }
.filler { --paint: light-dark(#6f6c68, #a8a49e) }
.neutral { --paint: var(--foreground) }

.swatch { flex: none; width: 11px; height: 11px; border-radius: 3px; background: var(--paint) }

.app { display: flex; flex-direction: column; height: 100dvh }

.bench { display: flex; flex: 1; height: 100%; min-height: 0 }
.desk { flex: 1; min-width: 0 }
.easel { display: flex; flex-direction: column; height: 100% }

.type-bar { display: flex; gap: 12px; align-items: center; padding: 0 12px; border-bottom: 1px solid var(--border) }
.type-bar [role="tablist"] { flex: 1; min-width: 0; margin: 0; border: 0; box-shadow: none }
.sheet-panel { display: flex; flex: 1; flex-direction: column; min-height: 0; margin: 0; padding: 0 }

.side-panel {
  display: flex;
  flex: 0 0 350px;
  flex-direction: column;
  overflow-y: auto;
  border-left: 1px solid var(--border);
}

.side-panel > section {
  display: grid;
  grid-template-columns: minmax(0, 1fr);
  flex-shrink: 0;
  gap: 8px;
  align-content: start;
  padding: 12px 16px;
}

.side-panel > section + section { border-top: 1px solid var(--border) }

.side-panel p { margin: 0 }

.app dialog h2 { font-size: 18px }
.app h2 { margin: 0; font-size: 14px; font-weight: 650 }
.app code { font-family: var(--mono) }

/* On a phone the page scrolls, with the suggestions under the sheet and the results last. */
@media (max-width: 900px) {
  .app { display: block; height: auto }
  .bench { display: block }
  .easel { height: 72dvh }
  .type-bar { flex-wrap: wrap; gap: 0 12px; padding-bottom: 6px }
  .type-bar [role="tablist"] { flex-basis: 100% }
  .side-panel { border: 0; border-block: 1px solid var(--border) }
}
