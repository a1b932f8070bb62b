.intake { width: 860px; max-width: calc(100vw - 24px) }
form { max-width: none; gap: 12px }
p { margin: 0 }
p[role="status"] { min-height: 1.5em }

textarea {
  width: 100%;
  max-width: none;
  height: min(300px, 40dvh);
  field-sizing: fixed;
  font: 13px / 1.5 var(--mono);
  white-space: pre;
}

footer { display: flex; flex-wrap: wrap }
.choose { margin-right: auto }
