.total-dialog { width: min(660px, 100%) }
.total-dialog p { margin: 0 }

.term { display: grid; grid-template-columns: 108px minmax(0, 1fr) minmax(0, 1fr) auto; gap: 6px; align-items: center }
.term select { width: 100%; min-width: 0 }
.values { grid-column: 3 }
.add { justify-self: start }

@media (max-width: 600px) {
  .term { grid-template-columns: 108px minmax(0, 1fr) auto }
  .term select:nth-of-type(3), .values { grid-column: 1 / 3; order: 1 }
}
