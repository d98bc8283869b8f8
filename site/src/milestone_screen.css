.promise { display: grid; gap: .5rem; padding: 1.25rem 1.5rem; border: 1px solid var(--border); border-radius: var(--radius); background: var(--muted) }
.promise p { margin: 0 }
.sentence { font-family: Charter, Georgia, serif; font-size: 1.5rem; line-height: 1.3; overflow-wrap: anywhere }
.verdict { display: flex; align-items: center; gap: .5rem; font-weight: 550 }

.firm { border-color: color-mix(in srgb, var(--success) 40%, transparent); background: var(--success-soft) }
.firm .verdict { color: var(--success) }
.shaky { border: 1px dashed var(--warning); background: var(--warning-soft) }
.shaky .verdict { color: var(--warning) }
.withdrawn .sentence { color: var(--muted-foreground); text-decoration: line-through }

.with-history { display: grid; gap: 2.5rem; align-items: start; margin-top: 2rem }
@media (min-width: 64rem) { .with-history { grid-template-columns: minmax(0, 1fr) 22rem } }
.with-history > .stack { gap: 2.5rem }
section { display: grid; gap: .75rem; min-width: 0 }
section > :global(:not(dialog)) { margin-block: 0 }
section > header { display: flex; justify-content: space-between; align-items: center }
h2 { line-height: 2rem }
