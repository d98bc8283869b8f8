.comparison { display: grid; grid-template-columns: 1fr 1fr; gap: .25rem .625rem }
.comparison > figure { grid-row: span 4; grid-template-rows: subgrid }

figure { display: grid; align-content: start; gap: .25rem; min-width: 0; margin: 0; padding: .75rem; border: 1px solid var(--border); border-radius: var(--radius); background: var(--card); overflow-wrap: anywhere }
figure.was { background: var(--muted) }
figcaption { color: var(--muted-foreground); font-size: .75rem; font-weight: 600; letter-spacing: .03em; text-transform: uppercase }
p { margin: 0 }

.month { display: flex; flex-wrap: wrap; align-content: start; align-items: baseline; gap: 0 .5rem }
.month small { color: var(--muted-foreground) }
.title { font-weight: 600 }
del { background: var(--destructive-soft); color: var(--destructive) }
ins { background: var(--success-soft); color: var(--success) }
