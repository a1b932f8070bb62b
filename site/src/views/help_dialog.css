.help { width: 820px; max-width: calc(100vw - 24px) }
.columns { margin-block: 12px }
ol { margin: 0; padding-left: 20px }
li + li { margin-top: 14px }
