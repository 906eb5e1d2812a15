@import "stet/look";

/* Indigo, which leaves green, red and amber free to say how a child stands. */
@palette { color: #2f4b8f; gray: warm }

:root {
  --radius: 10px;
  --font-sans: system-ui, "Hiragino Sans", "Yu Gothic UI", "Noto Sans JP", sans-serif;
}

/* A second, quieter line under a name. */
.under { display: block; color: var(--muted-foreground); font-weight: normal }

.language { display: inline-flex; align-items: center; gap: .25rem; color: var(--muted-foreground); text-decoration: none }
header .language { margin-inline-end: .75rem }

/* Signing in */
.porch > .language { display: flex; justify-content: center }
.porch { max-width: 28rem; padding-block-start: 10vh }
.sign-in { text-align: center }
.sign-in form .primary { width: 100% }
.sign-in form { text-align: start }
.emblem {
  display: inline-grid; place-items: center; justify-self: center;
  width: 3.5rem; height: 3.5rem; margin-block-end: .75rem;
  border-radius: 1rem; background: var(--primary); color: var(--primary-foreground);
}
.emblem svg { width: 2rem; height: 2rem }
.signed-out { visibility: hidden }
.sign-in-again { width: 26rem; border: 0; background: none; box-shadow: none }
.sign-in-again[open] { display: grid; gap: 1rem }
.sign-in-again > .row { order: -1 }
.sign-in-again::backdrop { background: var(--background) }

.field { display: grid; gap: .375rem }
.phone { display: inline-flex; align-items: center; gap: .25rem; white-space: nowrap }
.pair { display: grid; grid-template-columns: 3fr 2fr; gap: .75rem }
.toggle[aria-pressed=true] { background: var(--primary); color: var(--primary-foreground) }

/* People type the choices and the names, so any of them may be one long word. The look would keep a
   badge or a list's second line to one line, and cut it off. */
.child-sheet, .own-row, .by-choice, .answer, .writer, .list { overflow-wrap: anywhere }
:is(.child-sheet, .own-row) .badge, .list :is(small, .phone) { max-width: 100%; white-space: normal }
.list > li { flex-wrap: wrap; row-gap: .25rem }
.list > li > div { flex: 1 1 10rem }

/* Notices */
.when { display: flex; flex-wrap: wrap; align-items: center; gap: .25rem .875rem; color: var(--muted-foreground) }
.when > span { display: inline-flex; align-items: center; gap: .3rem }
.notice-top { display: grid; gap: .5rem; overflow-wrap: anywhere }
.compose { max-width: none }
.multi-select { max-height: 14rem; overflow-y: auto }
.compose > footer { align-items: center }

/* These space what's in them by a gap, in place of the look's margins. */
:is(.notice-top, .summary, .letter, .own-row, .by-phone > div, .bubble, .history > li, .child-sheet, .child-sheet > section, .also-for) > * { margin: 0 }

.typed { white-space: pre-wrap; overflow-wrap: anywhere }
[data-standing=unsettled] { --standing: var(--destructive) }
[data-standing=silent] { --standing: var(--warning) }
[data-standing=agreed] { --standing: var(--success) }

/* A guardian's notices */
.letters { display: grid; gap: 1.25rem; width: 100%; max-width: 42rem; margin-inline: auto }
.letter { padding: 0; overflow: hidden }
.letter > .notice-top { padding: 1.25rem }
.letter h2 { font-size: 1.25rem }
.own-row {
  display: grid; grid-template-columns: minmax(0, 1fr); gap: .75rem; padding: 1rem 1.25rem;
  border-block-start: 1px solid var(--border); box-shadow: inset 4px 0 var(--standing);
}
.own-row h3 { font-size: 1.0625rem }
:is(.own-row h3, .child-sheet h2) small { font-size: .875rem; font-weight: normal }
.own-row :is(form, .alert) { max-width: none }
.own-row .badge { font-size: .875rem }
.choices { display: grid; grid-template-columns: repeat(auto-fit, minmax(min(14rem, 100%), 1fr)); gap: .5rem }
.choices button {
  justify-content: start; gap: .75rem; width: 100%; height: auto; min-height: 3.5rem; padding: .5rem 1rem;
  font-size: 1rem; text-align: start; white-space: normal;
}
.choices button svg { flex: none; width: 1.25rem; height: 1.25rem; color: var(--muted-foreground) }
.choices button[aria-pressed=true] {
  border-color: var(--primary); box-shadow: 0 0 0 1px var(--primary);
  background: color-mix(in oklab, var(--primary) 9%, var(--card));
}
.choices button[aria-pressed=true] svg { color: var(--primary-text) }
.choices button:disabled { opacity: .75 }
.quiet { border: 0; padding: 0 }
.quiet > summary { width: fit-content; gap: .5rem; padding: 0; color: var(--muted-foreground); font-weight: normal }

/* A child's history, as a line with a dot for each event */
.history { display: grid; gap: .75rem; margin: .5rem .25rem 0; padding: 0; list-style: none; border-inline-start: 2px solid var(--border) }
.history > li { position: relative; padding-inline-start: 1rem }
.history > li::before {
  content: ""; position: absolute; inset: .45rem auto auto -5px; width: 8px; height: 8px;
  border-radius: 50%; background: var(--muted-foreground);
}

.by-phone { display: flex; gap: .75rem; padding: .75rem 1rem; border-radius: var(--radius); background: var(--muted) }
.by-phone > svg { flex: none; margin-block-start: .2rem }

/* Messages */
.messages { display: grid; gap: .5rem; margin: 0; padding: 0; list-style: none }
.bubble { width: fit-content; max-width: 90%; padding: .5rem .875rem; border-radius: .25rem 1rem 1rem; background: var(--muted) }
.bubble.reply {
  margin-inline-start: auto; border-radius: 1rem .25rem 1rem 1rem;
  background: color-mix(in oklab, var(--primary) 10%, var(--card));
}
.receipt { display: flex; align-items: center; gap: .25rem }
.message-form { display: grid; grid-template-columns: 1fr auto; align-items: start; gap: .5rem }
.message-form textarea { min-height: 0; resize: none }
.message-form .form-error { grid-column: 1 / -1 }
.latest { display: -webkit-box; -webkit-box-orient: vertical; -webkit-line-clamp: 2; max-width: 22rem; overflow: hidden; overflow-wrap: anywhere }

/* Reception's list of notices */
.summary { position: relative; display: flex; flex-wrap: wrap; align-items: center; gap: 1rem 2rem }
.summary:hover { border-color: var(--primary) }
.summary > .notice-top { flex: 1 1 20rem }
.summary h2 a { color: inherit; text-decoration: none }
.summary h2 a::after { content: ""; position: absolute; inset: 0 }
.tally { display: grid; gap: .5rem; flex: 0 1 22rem }
.tally .bar { display: flex; gap: 2px; height: .625rem; overflow: hidden; border-radius: 1rem }
.tally .bar > span { background: var(--standing) }
.tally .bar > [data-standing=silent] { background: #e5b04a }
.tally ul { display: flex; justify-content: space-between; gap: 1rem; margin: 0; padding: 0; list-style: none }
.tally b { font-size: 1.125rem; color: var(--standing) }
.zero[data-standing] { --standing: var(--muted-foreground); color: var(--muted-foreground) }

/* A notice's board */
.tiles { display: grid; grid-template-columns: 1fr 1fr minmax(0, 2fr); gap: .75rem }
.tile {
  display: flex; align-items: start; justify-content: space-between; gap: 1.5rem; padding: .875rem 1.125rem;
  border: 1px solid var(--border); border-radius: var(--radius); background: var(--card);
  box-shadow: inset 4px 0 var(--standing); text-align: start;
}
.tile[aria-pressed=true] { border-color: var(--standing); background: color-mix(in oklab, var(--standing) 10%, var(--card)) }
.figure { display: grid; flex: none }
.figure strong { font-size: 2rem; line-height: 1.2; color: var(--standing) }
.by-choice { display: grid; gap: .125rem; flex: 0 1 16rem; align-self: center }
.by-choice > span { display: flex; justify-content: space-between; gap: 1rem }
.by-choice b { flex: none }
.unread { display: flex; flex-wrap: wrap; align-items: center; gap: .25rem .75rem; max-width: none }
.answer { display: block }
td .badge { white-space: normal }
td :is(a, span) + .badge { margin-inline-start: .5rem }
.outcome { display: flex; flex-wrap: wrap; gap: .25rem .5rem }
td .outcome > .badge { max-width: 100%; margin: 0; overflow-wrap: anywhere }
td .row-link { font-weight: 600 }
.child-sheet[open] { display: grid; grid-template-columns: minmax(0, 1fr); align-content: start; gap: 1.25rem; width: min(34rem, 100vw) }
.child-sheet > .row { flex-wrap: nowrap; align-items: start }
.child-sheet > .row > .row { flex: 1 }
.child-sheet > section { display: grid; gap: .5rem }
.child-sheet > form { gap: .875rem; max-width: none }
.child-sheet .receipt { display: none }
.radios { display: flex; flex-direction: row; flex-wrap: wrap; gap: .5rem 1.25rem }
.also-for { display: grid; grid-template-columns: minmax(0, 1fr); gap: .5rem; padding-inline-start: .75rem; border-inline-start: 2px solid var(--border) }
.also-for > .row { justify-content: space-between }
.also-for .phone { display: none }
@media (width < 40rem) {
  .tiles { grid-template-columns: 1fr 1fr }
  .tile[data-standing=agreed] { grid-column: 1 / -1 }
}

/* The door list */
.door-counts { grid-template-columns: repeat(3, 1fr) }
.door-tools { display: flex; gap: .5rem }
.door-child { display: flex; flex-wrap: wrap; align-items: baseline; gap: .375rem .75rem; padding-block: .375rem; font-weight: normal }
.door-child .row-link { font-size: 1.0625rem; white-space: normal; text-align: start }
.door-child :is(.row-message, .latest, .note) { display: block; flex: 1 0 100%; max-width: 100%; overflow: visible; white-space: pre-wrap; color: inherit }
.door-buttons { display: flex; align-items: center; justify-content: end; gap: .5rem }
.door-buttons button { flex: none; height: auto; min-height: 2.75rem; white-space: normal; overflow-wrap: anywhere }
.door-buttons :is(.primary, .why) { flex: 1 }
.why { color: var(--muted-foreground) }

/* On a phone, the buttons take the card's whole width, in place of their column's name. */
.door-table td:has(.door-buttons)::before { content: none }
@media (width < 40rem) {
  .door-table td:has(.door-buttons) { display: block; padding-inline: 0 }
}
