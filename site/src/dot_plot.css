.plot { display: grid; gap: .5rem }
.strip { display: grid; grid-template-columns: 9rem minmax(0, 1fr) 7rem; gap: 0 1rem; align-items: center }
.figure { display: grid; text-align: end }

/* The margins leave room for what's off the scale. */
.track, .axis, .wild { grid-column: 2; margin-inline: 2rem }
.track { position: relative; height: 2rem; background: linear-gradient(var(--border) 0 0) center / 100% 1px no-repeat }
.dot, .middle { position: absolute; top: 50%; translate: -50% -50% }
.dot { width: .75rem; height: .75rem; border-radius: 50%; background: var(--primary); opacity: .5 }
.middle { width: 2px; height: 1.75rem; background: var(--foreground); pointer-events: none }
.track > .below { margin-left: -1.5rem }
.track > .above { margin-left: 1.5rem }
.dot:is(.below, .above) { border: 2px solid var(--warning); background: none; opacity: 1 }
.wild { margin-inline: 0 }
.wild.above { text-align: end }
.axis { display: flex; justify-content: space-between; gap: .5rem; border-top: 1px solid var(--border); overflow-wrap: normal }
.axis > :only-child { margin-inline: auto }

@media (max-width: 40rem) {
  .strip { grid-template-columns: minmax(0, 1fr) auto }
  .track { grid-row: 2 }
  .track, .axis, .wild { grid-column: 1 / 3 }
}
