/* Its height stays the same from most fields to the next, so that what's below doesn't jump. */
.inspector { min-height: 324px }

header { --gap: 8px; flex-wrap: nowrap }
header h2 { overflow: hidden; white-space: nowrap; text-overflow: ellipsis }

.settings { display: grid; grid-template-columns: repeat(12, minmax(0, 1fr)); gap: 8px; align-items: end }
.settings label { gap: 2px; font-size: 12px }
.settings :is(select, input:not([type="checkbox"])) { width: 100%; min-width: 0 }
.settings input[type="number"] { padding-inline: 8px 2px }
.settings .check { gap: 8px; padding-block: 6px }

.quarter { grid-column: span 3 }
.third { grid-column: span 4 }
.half { grid-column: span 6 }
.two-thirds { grid-column: span 8 }
.whole { grid-column: span 12 }

.verdict { display: grid; gap: 3px; font-size: 13px; overflow-wrap: anywhere }
code { white-space: pre-wrap }
.other-reading { padding-inline-start: 8px; border-inline-start: 3px solid var(--warning) }
.other-reading code { white-space: nowrap }

.signs { display: grid; grid-template-columns: auto 1fr; gap: 6px 10px; align-items: center; margin: 0 }
.signs :is(dt, dd) { margin: 0; font-size: 13px }

.sign { --red: color-mix(in srgb, var(--bad) 70%, var(--card)); display: block; width: 22px; height: 28px; border: 1px solid var(--input); border-radius: 3px }
.sign.solid { background: var(--red) }
.sign.striped { background: repeating-linear-gradient(var(--red) 0 4px, var(--card) 4px 11px) }
.sign.lone { background: linear-gradient(var(--card) 14px, var(--red) 14px 18px, var(--card) 18px) }
