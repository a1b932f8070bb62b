.masthead {
  display: flex;
  gap: 12px;
  align-items: center;
  padding: 8px 12px 8px 16px;
  border-bottom: 1px solid var(--border);
}

.logo { display: flex; gap: 2px }
.logo i { width: 4px; height: 22px; border-radius: 2px; background: var(--paint) }
.logo .date { width: 8px }
.logo .text { width: 11px }

h1 { margin: 0; font-size: 17px; font-weight: 700; white-space: nowrap }

.file { margin: 0 0 0 8px; overflow: hidden; white-space: nowrap; text-overflow: ellipsis }
.file strong { color: var(--foreground); font: 13px var(--mono) }

.invitation { flex: none; margin: 0 }

@media (max-width: 1120px) {
  .invitation { display: none }
}

.actions { display: flex; flex: none; gap: 6px; margin-left: auto }

.unsaved { max-width: none; margin: 0; border-radius: 0 }

@media (max-width: 760px) {
  .masthead { gap: 8px; padding-inline: 10px 4px }
  h1 { overflow: hidden; font-size: 15px; text-overflow: ellipsis }
}
