/* A student's screens. */
.homework { display: flex; flex-wrap: wrap; align-items: start; gap: 1.5rem }
.homework > .stack { flex: 999 1 34rem; min-width: 0 }
a.tile:hover { box-shadow: 0 4px 14px rgb(0 0 0 / .12) }
.tile.is-previewed { outline: 3px dashed var(--ring); outline-offset: 2px }

.lines { flex: 1 1 22.5rem; padding: .6rem; border: 1px solid var(--border); border-radius: 1rem; background: var(--card) }
.lines > :is(h2, p) { margin: .4rem .6rem .6rem }
.lines hgroup { display: flex; align-items: baseline; justify-content: space-between; margin: .4rem .6rem .6rem }
.lines ul { margin: 0; padding: 0; list-style: none }
.line { display: flex; align-items: center; gap: .75rem; padding: .55rem .6rem; border-radius: .75rem }
.line:hover { background: var(--muted) }
.line[aria-current] { background: var(--selected) }
.line > div { flex: 1; min-width: 0 }
.line small { display: block; color: var(--muted-foreground) }
.line.is-blocked strong { color: var(--muted-foreground) }
.line.is-blocked .is-mine { --ink: var(--input) }
.line > div .badge { margin-inline-start: .5rem; padding-block: 0; font-size: .75rem }
.quickest { margin-inline-start: .5rem; font-size: .75rem; font-weight: 600; color: var(--success) }

.alert:is(.wait, .released) { flex-wrap: wrap; align-items: center }
:is(.wait, .released) p { flex: 1 1 12rem; margin: 0 }
:is(.wait, .released) strong { display: block }
.wait-summary { font-size: .85rem; font-weight: 600; color: var(--primary-text) }

.celebration { display: flex; align-items: center; gap: 1rem; padding: 1.1rem 1.4rem; border-radius: 1rem; background: var(--success-soft) }
.celebration svg { flex: none; width: 2.75rem; height: 2.75rem; color: var(--success) }
.celebration strong { display: block; font-size: 1.5rem; color: var(--success) }
@media (prefers-reduced-motion: no-preference) {
  .celebration svg { animation: pop .7s cubic-bezier(.3, 1.8, .5, 1) }
}
@keyframes pop { from { transform: scale(.2) rotate(-40deg) } }

.brief { font-size: 1.1rem }
.writing-area { min-height: 13rem; font-size: 1rem; line-height: 1.6 }

.first-class { max-width: 28rem; margin: 8vh auto 0 }
.first-class > svg { width: 3rem; height: 3rem; color: var(--primary-text) }
.first-class > * { margin: 0 }
.join { max-width: 26rem }
