.sheet {
  flex: 1;
  min-height: 0;
  overflow: auto;
  background: var(--card);
  outline-offset: -2px;
}

.paper {
  position: relative;
  width: calc(var(--gutter) + var(--columns) * var(--column) + 16px);
  min-width: 100%;
  min-height: 100%;
  font: 14px / 22px var(--mono);
  font-variant-ligatures: none;
  cursor: crosshair;
  user-select: none;
}

.gutter {
  position: sticky;
  left: 0;
  z-index: 2;
  flex: 0 0 var(--gutter);
  padding-right: 10px;
  background: var(--card);
  color: var(--muted-foreground);
  font-size: 11px;
  text-align: right;
  cursor: default;
}

.placed {
  position: absolute;
  left: calc(var(--start) * var(--column));
  width: calc(var(--width) * var(--column));
}

/* The fields' tags, the profile and the ruler */

.head {
  position: sticky;
  top: 0;
  z-index: 3;
  display: flex;
  border-bottom: 1px solid var(--border);
  background: var(--card);
}

/* A finger paints on this strip, and scrolls anywhere else. */
.strip {
  position: relative;
  flex: 0 0 calc(var(--columns) * var(--column));
  min-width: 0;
  padding-top: 10px;
  touch-action: none;
}

.readout { display: block; margin: 18px -6px 0 0; color: var(--foreground); font-weight: 700 }

.pointer {
  --width: 1;
  scroll-margin-inline: calc(var(--gutter) + 30px);
  bottom: 0;
  height: 40px;
  background: color-mix(in srgb, var(--foreground) 22%, transparent);
}

.marker-flag {
  bottom: 0;
  height: 9px;
  background: var(--foreground);
  clip-path: polygon(0 0, 100% 0, 50% 100%);
}

.tags {
  position: relative;
  height: 38px;
  border-radius: 5px;
  background: repeating-linear-gradient(135deg, var(--border) 0 1px, transparent 1px 7px);
}

.tag {
  display: grid;
  align-content: center;
  height: 100%;
  border-radius: 5px;
  background: var(--paint);
  box-shadow: inset -1px 0 var(--card);
  color: var(--on-paint);
  font: 600 12px / 15px var(--font-sans);
}

.tag > span { overflow: hidden; padding-left: min(5px, 15%); white-space: nowrap; text-overflow: ellipsis }

.tag .format { font-size: 10px; font-weight: 400 }
.tag.selected { z-index: 1; scroll-margin-inline: var(--gutter); outline: 2px solid var(--foreground) }

.grip { position: absolute; top: 0; width: min(7px, 30%); height: 100%; cursor: col-resize }
.grip.left { left: 0 }
.grip.right { right: 0 }
.grip:hover { background: color-mix(in srgb, var(--on-paint) 55%, transparent) }

.profile { display: flex; height: 20px; margin-top: 6px }

.profile i {
  flex: 0 0 calc(var(--column) - 2px);
  margin: 0 1px;
  background: linear-gradient(
    to top,
    var(--profile-digits) var(--digits),
    var(--profile-others) var(--digits) var(--filled),
    var(--muted) var(--filled)
  );
}

.ruler {
  display: flex;
  overflow: hidden;
  background: linear-gradient(to right, var(--input) 1px, transparent 0) 0 100% / var(--column) 3px repeat-x;
  color: var(--muted-foreground);
  font-size: 10px;
  line-height: 18px;
}

.ruler span {
  flex: 0 0 calc(10 * var(--column));
  padding-left: 2px;
  border-left: 1px solid var(--input);
}

/* The lines */

.line { display: flex; height: 22px }
.line:hover { background: var(--muted) }
.line.other:not(.spotted) .cell { opacity: 0.35 }
.line.padding .cell { background: var(--border) }
.line.spotted, .line.spotted .gutter { background: light-dark(#fff0a8, #574a10) }
.nothing { padding: 16px var(--gutter); font-family: var(--font-sans) }
.line.failing .gutter { color: var(--bad); font-weight: 700 }

.cell {
  flex: 0 0 calc(var(--width) * var(--column));
  overflow: hidden;
  background: color-mix(in srgb, var(--paint) 15%, transparent);
  box-shadow: inset 1px 0 color-mix(in srgb, var(--paint) 55%, transparent);
  letter-spacing: calc(var(--column) - 1ch);
  text-indent: calc((var(--column) - 1ch) / 2);
  white-space: pre;
}

.cell.gap { background: none; box-shadow: none; color: var(--muted-foreground) }

.cell.differs {
  background: light-dark(#ffe9a3, #54400c);
  box-shadow: inset 0 -3px light-dark(#d98200, #ffb938);
}

.cell.bad {
  background: var(--bad-wash);
  box-shadow: inset 2px 0 var(--bad), inset 0 -1px var(--card);
  color: var(--bad-ink);
  font-weight: 700;
}

.cell b { display: inline-block; width: var(--column); font-weight: inherit; text-indent: 0 }

.outline {
  position: absolute;
  inset-block: 0;
  left: calc(var(--gutter) + var(--start) * var(--column) - 1px);
  width: calc(var(--width) * var(--column) + 2px);
  border-inline: 2px solid var(--foreground);
  pointer-events: none;
}
