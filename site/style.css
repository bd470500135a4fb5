@import "stet/look";

@palette { color: #4338a8; gray: warm }

:root { --font-heading: "Iowan Old Style", Charter, Georgia, serif }

/* The frame */
.brand, .wordmark { font-family: var(--font-heading); line-height: 1.15; white-space: normal }
.brand svg, .wordmark svg { flex: none; width: 1.5em; height: 1.5em; color: var(--primary-text) }
.account-menu { max-width: 100%; height: auto; padding: 0.25rem }
.account-menu .wide-only { overflow: hidden; text-overflow: ellipsis }

/* Signing in */
.lobby { max-width: 28rem; padding-block-start: 10vh }
.wordmark { display: flex; align-items: center; gap: 0.5rem; font-size: 1.25rem; font-weight: 600 }
.signed-out { visibility: hidden }
.sign-in-again { width: 26rem; border: 0; background: none; box-shadow: none }
.sign-in-again[open] { display: grid; gap: 1rem }
.sign-in-again > .row { order: -1 }
.sign-in-again::backdrop { background: var(--background) }

/* Forms and what's typed in them */
.form-dialog { width: 32rem }
.form-dialog > h2 { margin-block-end: 1rem }
.notes { white-space: pre-line; overflow-wrap: anywhere }
