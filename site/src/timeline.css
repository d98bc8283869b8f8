.timeline { padding: 0 0 0 4px; list-style: none }
li { position: relative; display: grid; gap: .25rem; margin: 0; padding: 0 0 1.25rem 1rem; border-left: 1px solid var(--border); font-size: .8125rem; overflow-wrap: anywhere }
li:last-child { padding-bottom: 0 }
li::before { content: ""; position: absolute; top: .4em; left: -4.5px; width: 8px; height: 8px; border-radius: 50%; background: var(--input) }
p { margin: 0 }
q { color: var(--muted-foreground) }
