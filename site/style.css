@import "stet/look";

@palette { color: #3a55c4; gray: cool }

:root {
  --radius: 8px;
  --font-figures: ui-monospace, "SF Mono", "JetBrains Mono", Menlo, Consolas, monospace;
}

.shell > header .me { min-width: 0; flex-wrap: nowrap; color: inherit; text-decoration: none }
.shell > header .me span { overflow: hidden; text-overflow: ellipsis; white-space: nowrap }
.shell > header > .row { flex-wrap: nowrap }
h1, h2 { overflow-wrap: anywhere }
.build { font-family: var(--font-figures); font-weight: 600; overflow-wrap: anywhere }
.note { white-space: pre-line; overflow-wrap: anywhere }
dialog.form-dialog { width: 32rem }

/* A comparison's names and figures may be long, so they wrap where they'd be cut off or spill. */
.outcome { overflow-wrap: anywhere }
.outcome .button { height: auto; max-width: 100%; white-space: normal }
.outcome .list > li { flex-wrap: wrap }
.outcome .list > li > div { flex-basis: 11rem }
.outcome .list > li > div > * { white-space: normal }

/* Signing in */
.welcome { min-height: 100dvh; max-width: 58rem; margin-inline: auto; padding: 1.5rem; --gap: 3rem; align-items: center; align-content: center }
.welcome h1 { font-size: 2.5rem; line-height: 1.1 }
.welcome .pitch { font-size: 1.125rem }
.welcome .pitch svg { width: 3rem; height: 3rem; color: var(--primary-text) }
.sign-in { width: 100%; max-width: 24rem; margin-inline: auto }
.signed-out { visibility: hidden }
.sign-in-again { width: 26rem; border: 0; background: none; box-shadow: none }
.sign-in-again[open] { display: grid; gap: 1rem }
.sign-in-again > .row { order: -1 }
.sign-in-again::backdrop { background: var(--background) }
