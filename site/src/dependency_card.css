.dependency { --gap: .75rem; overflow-wrap: anywhere }
.in-question { border-inline-start: 3px solid var(--warning-mark) }
header, h3, p { margin: 0 }
.trouble { font-weight: 550 }
.remark { padding-inline-start: .75rem; border-inline-start: 2px solid var(--input); overflow-wrap: anywhere }
.awaited { font-size: .8125rem }
.answers { justify-content: end }
.awaited, .answers .muted { margin-inline-end: auto }
li .remark { margin-block: .375rem }
.set-aside { font-size: .8125rem }
