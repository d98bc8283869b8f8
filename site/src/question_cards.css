.overdue { --gap: .75rem; border-inline-start: 3px solid var(--warning-mark); overflow-wrap: anywhere }
header, h3, p { margin: 0 }
.trouble { font-weight: 550 }
.answers { justify-content: end }
