@import "stet/look";

@palette { color: #4338a8; gray: warm }

:root { --font-heading: "Iowan Old Style", Charter, Georgia, serif }

/* The frame */
.brand, .wordmark { font-family: var(--font-heading); line-height: 1.15; white-space: normal }
.wordmark svg { flex: none; width: 1.5em; height: 1.5em; color: var(--primary-text) }
.account-menu { max-width: 100%; height: auto; padding: 0.25rem }
.account-menu .wide-only { overflow: hidden; text-overflow: ellipsis }
.list > li > div, .list small:not(.notes) { white-space: normal }
.account-forms { max-width: 28rem }

/* Signing in */
.lobby { max-width: 28rem; padding-block-start: 10vh }
.wordmark { display: flex; align-items: center; gap: 0.5rem; font-size: 1.25rem; font-weight: 600 }
.refusal { margin: 10vh auto; border: 0 }
.signed-out { visibility: hidden }
.sign-in-again { width: 26rem; border: 0; background: none; box-shadow: none }
.sign-in-again[open] { display: grid; gap: 1rem }
.sign-in-again > .row { order: -1 }
.sign-in-again::backdrop { background: var(--background) }

/* Forms and what's typed in them */
.form-dialog { width: 32rem }
.form-dialog > h2 { margin-block-end: 1rem }
.field-pair { display: grid; gap: 1rem; grid-template-columns: repeat(auto-fit, minmax(11rem, 1fr)) }
.notes { white-space: pre-line; overflow-wrap: anywhere }

/* Openings */
.opening-cards { display: grid; gap: 1rem; grid-template-columns: repeat(auto-fill, minmax(min(24rem, 100%), 1fr)) }
.opening-cards h2 { font-family: var(--font-heading); font-size: 1.3rem }
.opening-cards h2 a { color: inherit; text-decoration: none }
.opening-cards h2 a:hover { text-decoration: underline }
.first-steps li { margin-block: 0.5rem }
.opening-cards > .card { display: flex; flex-direction: column; gap: 0.75rem }
.opening-cards > .card > * { margin: 0 }
.opening-cards > .card > footer { margin-block-start: auto }
.head-starts { padding-block-start: 0.75rem; border-top: 1px solid var(--border); color: var(--muted-foreground); font-size: 0.8rem }
.needs { display: flex; flex-wrap: wrap; gap: 0.25rem 0.6rem; padding: 0; list-style: none; font-weight: 500 }
.needs li { margin: 0 }
.needs li:not(:last-child)::after { content: "→" / ""; margin-inline-start: 0.6rem; color: var(--muted-foreground) }

/* Candidates */
.who { display: flex; align-items: center; gap: 0.65rem; min-width: 0 }
.who > div { min-width: 0; overflow-wrap: anywhere }
.who a { color: inherit; font-weight: 600; text-decoration: none }
.who a:hover { text-decoration: underline }
.who small { display: block; color: var(--muted-foreground); font-weight: 400 }
.with-aside { display: flex; flex-wrap: wrap; align-items: start; gap: 2rem }
.with-aside > div { flex: 999 1 28rem; min-width: 0; gap: 2rem }
.with-aside section { gap: 0.5rem }
.with-aside section > * { margin-block: 0 }
.with-aside > aside { flex: 1 1 18rem; min-width: 0 }
.eyebrow { display: flex; align-items: center; gap: 0.4rem; color: var(--muted-foreground); font-size: 0.72rem; font-weight: 600; letter-spacing: 0.05em; text-transform: uppercase }
.badges { display: flex; flex-wrap: wrap; gap: 0.3rem }
.consent { --gap: 0.4rem }
/* The look gives a button that's waiting a spinner, for which this group has no room. */
.consent button[aria-busy="true"]::before { display: none }
.private-card dl { display: block }
.private-card dt { color: var(--muted-foreground); font-size: 0.8rem }
.private-card dd { margin: 0 0 0.6rem; overflow-wrap: anywhere }

/* Results */
.results > li { align-items: start }
.results .badge { justify-content: center; width: 4rem }
.results .notes { margin-block-start: 0.3rem }
.spent > div { color: var(--muted-foreground) }
.outcomes { display: grid; grid-template-columns: 1fr 1fr; gap: 0.5rem }
.outcomes > label { margin: 0; padding: 0.6rem 0.75rem; width: auto; border: 1px solid var(--border); border-radius: var(--radius) }
.outcomes > label:has(:checked) { border-color: var(--primary); background: var(--accent) }
.outcomes > .field-error { grid-column: 1 / -1; order: 1 }

/* Importing */
.import-figures { grid-template-columns: repeat(auto-fit, minmax(7.5rem, 1fr)) }
.file-name, .problems > li > div { min-width: 0; overflow-wrap: anywhere }

/* The age limit */
.age-limit { justify-content: space-between }
.age-limit .input { width: 8rem }

/* People's progress through an opening */
:root {
  --pass: light-dark(#166534, #86efac);
  --fail: light-dark(#b91c1c, #fca5a5);
  --lapse: light-dark(#92400e, #fcd34d);
}
.people-rows, .track, .preview { display: grid; margin: 0; padding: 0; list-style: none }
:is(.people-rows, .track, .preview) > li { margin: 0; min-width: 0 }
.people-rows { gap: 0.75rem }
.people-rows:empty, .preview:empty { display: none }
.people-rows > li { display: grid; gap: 0.75rem; padding: 1rem; border: 1px solid var(--border); border-radius: calc(var(--radius) * 1.5); background: var(--card) }
.place { min-width: 1.25rem; color: var(--muted-foreground); font: 600 1.2rem var(--font-heading); text-align: center }
.distance { display: grid; margin-inline-start: auto; text-align: end }
.distance small { color: var(--muted-foreground) }
.track { gap: 0.4rem; grid-template-columns: repeat(auto-fit, minmax(9.5rem, 1fr)) }
.tile { display: flex; gap: 0.4rem; padding: 0.5rem; border: 1px dashed var(--input); border-radius: var(--radius) }
.tile > svg { flex: none; margin-block-start: 0.15rem; color: var(--tile-color, var(--muted-foreground)) }
.tile > div { display: grid; align-content: start; justify-items: start; min-width: 0; overflow-wrap: anywhere }
.tile small { color: var(--tile-color, var(--muted-foreground)); font-size: 0.75rem }
.tile.passed { --tile-color: var(--pass); border: 1px solid transparent; background: light-dark(#dcf5e3, #14301f) }
.tile.failed { --tile-color: var(--fail) }
.tile.out-of-date { --tile-color: var(--lapse) }
.tile button { font-size: 0.8rem }
.lapsing { color: var(--lapse); font-size: 0.75rem; font-style: normal; font-weight: 600 }
.offer-mention { display: flex; align-items: center; gap: 0.4rem; color: var(--muted-foreground); font-size: 0.85rem }
.preview { gap: 0.5rem }
.preview > li { display: flex; align-items: center; gap: 0.75rem }
.preview .left { font-weight: 600; white-space: nowrap }
.pips { display: flex; gap: 3px; margin-inline-start: auto }
.pips i { width: 1rem; height: 0.45rem; border-radius: 1rem; background: var(--border) }
.pips .passed { background: light-dark(#22a355, #4ade80) }

/* On a phone, a person's name has a line to itself, with their figures and buttons under it. */
@media (width < 40rem) {
  .people-rows .who { flex: 1 1 85% }
  .distance { margin-inline: 0 auto; text-align: start }
  .with-aside > aside { order: -1 }
}
