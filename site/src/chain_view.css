.verdict { font-size: 1.75rem; line-height: 1.2 }
.chain { display: flex; flex-wrap: wrap; align-items: center; gap: .75rem 0; list-style: none; padding: .5rem 0 }
.chain > li { margin: 0 }
.chain > .build { padding: .5rem 1rem; border: 2px solid var(--primary); border-radius: 2rem }
.chain > :is(:first-child, :last-child) { background: var(--primary); color: var(--primary-foreground) }
.hop { flex: 1 0 6rem; display: grid; text-align: center; line-height: 1.75rem }
.hop strong { border-bottom: 2px solid var(--primary) }
.next { padding-top: 1rem; border-top: 1px solid var(--border) }
.next > p { flex: 1 1 16rem; max-width: none; display: grid }

@media (max-width: 40rem) {
  .chain { flex-direction: column; gap: 0 }
  .hop { flex: none; align-self: end; width: 50%; padding: .5rem .75rem; border-left: 2px solid var(--primary); text-align: start; line-height: 1.3 }
  .hop strong { border: 0 }
}
