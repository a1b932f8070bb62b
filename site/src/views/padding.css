.padding-choice {
  display: flex;
  gap: 12px;
  align-items: center;
  padding: 5px 14px;
  border-top: 1px solid var(--border);
  font-size: 13px;
}

label { font-size: inherit }
