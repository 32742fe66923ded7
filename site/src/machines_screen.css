.machines { display: grid; gap: 1rem; grid-template-columns: repeat(auto-fill, minmax(min(19rem, 100%), 1fr)) }
.card { color: inherit; text-decoration: none; overflow-wrap: anywhere }
.card:hover { border-color: var(--primary) }
.card small { margin-top: auto }
