form { max-width: 42rem }
textarea { font-family: var(--font-figures); min-height: 6rem }
