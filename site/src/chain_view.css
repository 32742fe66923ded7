.verdict { font-size: 1.75rem; line-height: 1.2 }
.chain { display: flex; flex-wrap: wrap; align-items: center; gap: .75rem 0; list-style: none; padding: .5rem 0 }
.chain > li { margin: 0 }
.chain > .build { padding: .5rem 1rem; border: 2px solid var(--primary); border-radius: 2rem }
.chain > :is(:first-child, :last-child) { background: var(--primary); color: var(--primary-foreground) }
.hop { flex: 1 0 6rem; display: grid; text-align: center; line-height: 1.75rem }
.hop strong { border-bottom: 2px solid var(--primary) }
.next { padding-top: 1rem; border-top: 1px solid var(--border) }
.next > p { flex: 1 1 16rem; display: grid }

.strip { display: grid; grid-template-columns: 9rem 1fr 7rem; gap: 0 1.5rem; align-items: center }
.figure { display: grid; text-align: end }
.track { position: relative; height: 2rem; background: linear-gradient(var(--border) 0 0) center / 100% 1px no-repeat }
.dot, .middle { position: absolute; top: 50%; translate: -50% -50% }
.dot { width: .75rem; height: .75rem; border-radius: 50%; background: var(--primary); opacity: .5 }
.middle { width: 2px; height: 1.75rem; background: var(--foreground); pointer-events: none }

@media (max-width: 40rem) {
  .chain { flex-direction: column; gap: 0 }
  .hop { flex: none; align-self: end; width: 50%; padding: .5rem .75rem; border-left: 2px solid var(--primary); text-align: start; line-height: 1.3 }
  .hop strong { border: 0 }
  .strip { grid-template-columns: 1fr auto }
  .track { grid-area: 2 / 1 / 3 / 3 }
}
