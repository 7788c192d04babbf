.facts { display: grid; grid-template-columns: auto 1fr; align-items: baseline; gap: .5rem 1rem; margin: 0 }
.facts dt { margin: 0; font-weight: 400; color: var(--muted-foreground) }
.facts dd { margin: 0; text-align: end }

.history { margin: 0; padding: 0 0 0 .5rem; list-style: none }
.history li { position: relative; display: grid; margin: 0; padding: 0 0 1rem 1.25rem; border-left: 2px solid var(--border) }
.history li:last-child { padding-bottom: 0; border-color: transparent }
.history p { margin: 0 }
.history li::before { content: ""; position: absolute; left: -7px; top: .25rem; width: 12px; height: 12px; border-radius: 50%; background: var(--input) }
.history .step-accepted::before { background: var(--success-mark) }
.history .step-returned::before { background: var(--warning-mark) }
.history blockquote { margin: .35rem 0 0; padding: .5rem .75rem; border: 0; border-radius: var(--radius); background: var(--secondary); color: inherit; white-space: pre-wrap; overflow-wrap: anywhere }
