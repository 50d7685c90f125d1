.last-fish { color: var(--muted-foreground) }
.last-fish strong { color: var(--foreground) }
