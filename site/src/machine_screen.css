/* The setups hang on a line, with the newest at the top. */
.history { list-style: none; padding: 0 0 0 .5rem }
.history > li { position: relative; padding: 0 0 2.5rem 1.75rem; border-left: 2px solid var(--border); margin: 0 }
.history > li:last-child { border-color: transparent }
.history > li::before { content: ""; position: absolute; left: -9px; top: 4px; width: 16px; height: 16px; border-radius: 50%; border: 3px solid var(--muted-foreground); background: var(--background) }
.history > li.current::before { border-color: var(--primary); background: var(--primary) }
.about { --gap: .5rem; align-items: start; justify-items: start }
.description { white-space: pre-line; overflow-wrap: anywhere }
