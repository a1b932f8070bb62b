header { --gap: 8px; flex-wrap: nowrap }
header h2 { overflow: hidden; white-space: nowrap; text-overflow: ellipsis }

.settings { display: grid; grid-template-columns: repeat(12, minmax(0, 1fr)); gap: 8px; align-items: end }
.settings label { gap: 2px; font-size: 12px }
.settings :is(select, input:not([type="checkbox"])) { width: 100%; min-width: 0 }
.settings input[type="number"] { padding-inline: 8px 2px }
.settings .check { gap: 8px; padding-block: 6px }

.quarter { grid-column: span 3 }
.third { grid-column: span 4 }
.half { grid-column: span 6 }
.two-thirds { grid-column: span 8 }
.whole { grid-column: span 12 }

.verdict { display: grid; gap: 3px; font-size: 13px; overflow-wrap: anywhere }
code { white-space: pre-wrap }
