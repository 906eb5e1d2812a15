@import "stet/look";

/* Indigo, which leaves green, red and amber free to say how a child stands. */
@palette { color: #2f4b8f; gray: warm }

:root {
  --radius: 10px;
  --font-sans: system-ui, "Hiragino Sans", "Yu Gothic UI", "Noto Sans JP", sans-serif;
}

/* A second, quieter line under a name. */
.under { display: block; color: var(--muted-foreground); font-weight: normal }

/* Signing in */
.porch { max-width: 28rem; padding-block-start: 10vh }
.sign-in { text-align: center }
.sign-in form { text-align: start }
.emblem {
  display: inline-grid; place-items: center; justify-self: center;
  width: 3.5rem; height: 3.5rem; margin-block-end: .75rem;
  border-radius: 1rem; background: var(--primary); color: var(--primary-foreground);
}
.emblem svg { width: 2rem; height: 2rem }
.signed-out { visibility: hidden }
.sign-in-again { width: 26rem; border: 0; background: none; box-shadow: none }
.sign-in-again[open] { display: grid; gap: 1rem }
.sign-in-again > .row { order: -1 }
.sign-in-again::backdrop { background: var(--background) }

.field { display: grid; gap: .375rem }
.phone { display: inline-flex; align-items: center; gap: .25rem; white-space: nowrap }
.pair { display: grid; grid-template-columns: 3fr 2fr; gap: .75rem }
.toggle[aria-pressed=true] { background: var(--primary); color: var(--primary-foreground) }

/* Notices */
.when { display: flex; flex-wrap: wrap; align-items: center; gap: .25rem .875rem; color: var(--muted-foreground) }
.when > span { display: inline-flex; align-items: center; gap: .3rem }
