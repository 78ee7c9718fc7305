.editor { display: grid; gap: 10px; padding: 12px; border-radius: 12px; background: var(--paper) }
.editor p { margin: 0; color: var(--muted-foreground); font-size: 0.85rem }
.editor b { color: var(--foreground) }
