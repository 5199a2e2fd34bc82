.fuse { color: var(--cord, inherit) }
.term, .limit { white-space: nowrap }
small { color: var(--muted-foreground); font-size: 0.85em; font-weight: 400 }
