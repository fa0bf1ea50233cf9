.quiet { padding-inline: 0.25rem; color: var(--muted-foreground); font-weight: 400 }
h2 { overflow-wrap: anywhere }
