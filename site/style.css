@import "stet/look";

@palette { color: #4338a8; gray: warm }

:root { --font-heading: "Iowan Old Style", Charter, Georgia, serif }

/* The frame */
.brand, .wordmark { font-family: var(--font-heading); line-height: 1.15; white-space: normal }
.wordmark svg { flex: none; width: 1.5em; height: 1.5em; color: var(--primary-text) }
.account-menu { max-width: 100%; height: auto; padding: 0.25rem }
.account-menu .wide-only { overflow: hidden; text-overflow: ellipsis }

/* Signing in */
.lobby { max-width: 28rem; padding-block-start: 10vh }
.wordmark { display: flex; align-items: center; gap: 0.5rem; font-size: 1.25rem; font-weight: 600 }
.signed-out { visibility: hidden }
.sign-in-again { width: 26rem; border: 0; background: none; box-shadow: none }
.sign-in-again[open] { display: grid; gap: 1rem }
.sign-in-again > .row { order: -1 }
.sign-in-again::backdrop { background: var(--background) }

/* Forms and what's typed in them */
.form-dialog { width: 32rem }
.form-dialog > h2 { margin-block-end: 1rem }
.notes { white-space: pre-line; overflow-wrap: anywhere }

/* Openings */
.opening-cards { display: grid; gap: 1rem; grid-template-columns: repeat(auto-fill, minmax(min(24rem, 100%), 1fr)) }
.opening-cards h2 { font-family: var(--font-heading); font-size: 1.3rem }
.opening-cards h2 a { color: inherit; text-decoration: none }
.opening-cards h2 a:hover { text-decoration: underline }
.needs { display: flex; flex-wrap: wrap; gap: 0.25rem 0.6rem; padding: 0; list-style: none; font-weight: 500 }
.needs li { margin: 0 }
.needs li:not(:last-child)::after { content: "→" / ""; margin-inline-start: 0.6rem; color: var(--muted-foreground) }
