.count {
  margin-left: 2px;
  padding: 0 6px;
  border-radius: 9px;
  background: var(--muted);
  color: var(--muted-foreground);
  font-size: 11px;
  font-variant-numeric: tabular-nums;
}
