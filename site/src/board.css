.board {
  --names: 132px;
  isolation: isolate;
  overflow: auto;
  border: 1px solid var(--border);
  border-radius: var(--radius);
  background: var(--card);
}
@media screen { .board { max-height: calc(100dvh - var(--look-bars) - 5rem) } }

.months { position: sticky; top: 0; z-index: 3; display: flex; width: max-content; min-width: 100%; border-bottom: 1px solid var(--border); background: var(--card) }
.months::before { content: ""; position: sticky; left: 0; width: var(--names); border-right: 1px solid var(--border); background: var(--card) }
.months > div { padding-block: 10px; color: var(--muted-foreground); font-size: 13px; font-weight: 550; text-align: center }
.months > .now { color: var(--primary-text); box-shadow: inset 0 -2px var(--primary) }

.lanes { position: relative; box-sizing: content-box; padding-left: var(--names) }
.lane { margin-left: calc(-1 * var(--names)); background: var(--card) }
.lane:nth-child(even) { background: color-mix(in srgb, var(--muted) 60%, var(--card)) }
.lane h2 { position: sticky; left: 0; z-index: 2; width: var(--names); height: 100%; margin: 0; padding: 20px 6px 0 12px; overflow: hidden; border-right: 1px solid var(--border); background: inherit; font-size: 14px; overflow-wrap: anywhere }
.lane h2 small { display: block; margin-top: 2px; color: var(--muted-foreground); font-size: 12px; font-weight: 400 }

.milestone {
  --tone: var(--muted-foreground);
  position: absolute;
  z-index: 1;
  display: flex;
  flex-direction: column;
  justify-content: space-between;
  margin-left: var(--names);
  padding: 8px 10px;
  border: 1px solid color-mix(in srgb, var(--tone) 45%, var(--card));
  border-radius: 8px;
  background: color-mix(in srgb, var(--tone) 7%, var(--card));
  color: var(--foreground);
  text-decoration: none;
  transition: opacity .15s, box-shadow .15s;
}
.milestone:hover { box-shadow: 0 2px 10px #0003 }
.milestone.firm { --tone: var(--success) }
.milestone.shaky { --tone: var(--warning); border: 1px dashed var(--tone); background: var(--warning-soft); rotate: -1deg }
.milestone.withdrawn strong { color: var(--muted-foreground); text-decoration: line-through }
.milestone strong { display: -webkit-box; overflow: hidden; font-size: 14px; line-height: 18px; overflow-wrap: anywhere; -webkit-box-orient: vertical; -webkit-line-clamp: 2 }
.milestone small { display: flex; align-items: center; gap: 5px; color: var(--tone); font-size: 12px; font-weight: 500 }
.milestone small span { overflow: hidden; text-overflow: ellipsis; white-space: nowrap }
.milestone :global(.badge) { position: absolute; top: -12px; right: 6px; outline: 1px solid; background: var(--card); font-size: 11px }

.arrows { position: absolute; top: 0; left: var(--names); max-width: none; pointer-events: none }
.arrows .arrow { marker-end: url(#head) }
.head { fill: var(--muted-foreground); fill: context-stroke }
.arrow { fill: none; stroke: color-mix(in srgb, var(--muted-foreground) 65%, var(--card)); stroke-width: 1.5; transition: opacity .15s }
.arrow.shaken { stroke: var(--warning-mark); stroke-dasharray: 4 4 }
.arrow.in_question { stroke: var(--destructive); stroke-width: 2.5 }
.faded { opacity: .22 }

.legend { --gap: .5rem 1.5rem; font-size: .8125rem }
.legend span { display: inline-flex; align-items: center; gap: .5rem }
