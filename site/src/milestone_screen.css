.promise { display: grid; gap: .5rem; padding: 1.25rem 1.5rem; border: 1px solid var(--border); border-radius: var(--radius); background: var(--muted) }
.promise p { margin: 0 }
.sentence { font-family: Charter, Georgia, serif; font-size: 1.5rem; line-height: 1.3; overflow-wrap: anywhere }
.verdict { display: flex; align-items: center; gap: .5rem; font-weight: 550 }

.firm { border-color: color-mix(in srgb, var(--success) 40%, transparent); background: var(--success-soft) }
.firm .verdict { color: var(--success) }
.shaky { border: 1px dashed var(--warning); background: var(--warning-soft) }
.shaky .verdict { color: var(--warning) }
.withdrawn .sentence { color: var(--muted-foreground); text-decoration: line-through }
