@import "stet/look";
@import "./board.css";
@import "./student.css";
@import "./teacher.css";

/* The build works out the page's colors from this one. `stet doc PAGE-PARTS.look` has the other settings, and the classes. */
@palette { color: #4f46c8 }

:root { --radius: .6rem; --font-size: 15px }

/* The page is faint squared paper. */
body {
  --rule: color-mix(in oklab, var(--primary) 5%, transparent);
  background-image: linear-gradient(var(--rule) 1px, transparent 1px), linear-gradient(90deg, var(--rule) 1px, transparent 1px);
  background-size: 1.5rem 1.5rem;
}
.shell { background: none }
main section { border-top: 1px solid var(--border) }
main .alert, .editor, .decision, .writing { max-width: none }

.sign-in { width: 100%; max-width: 24rem; margin-inline: auto }
.signed-out { visibility: hidden }
.sign-in-again { width: 26rem; border: 0; background: none; box-shadow: none }
.sign-in-again[open] { display: grid; gap: 1rem }
.sign-in-again > .row { order: -1 }
.sign-in-again::backdrop { background: var(--background) }
fieldset[name=code] { display: contents }

.back { display: inline-flex; align-items: center; gap: .35rem; width: fit-content; color: var(--muted-foreground); text-decoration: none }
.back + h1 { margin-top: .75rem }
.back:hover { color: var(--foreground) }
p.empty { max-width: none; padding: 2rem; border: 2px dashed var(--border); border-radius: 1rem; background: var(--card) }
p.empty svg { display: block; margin: 0 auto .5rem }

/* This holds typing whose form has gone, as when a board is closed. */
.rescued:has(button) { width: min(51rem, 100% - 2rem); margin: 1rem auto 0; padding: 1rem; border-radius: .75rem; background: var(--warning-soft) }

.facts { display: flex; flex-wrap: wrap; align-items: center; gap: .25rem .9rem }

/* A long word breaks if it won't fit, except in a table, which scrolls. */
main, dialog { overflow-wrap: anywhere }
table { overflow-wrap: normal }

/* What people type keeps its line breaks. */
.written { white-space: pre-wrap }
.response { font-size: 1rem; line-height: 1.6 }

.feedback { display: grid; gap: .35rem; padding: .75rem 1rem; border-radius: .75rem; background: var(--muted) }
.feedback details { border: 0 }
.feedback summary { font-size: .85rem; color: var(--muted-foreground) }
.verdict-approved { background: var(--success-soft) }
.verdict-sent_back { background: var(--destructive-soft) }

.board-cards { display: grid; grid-template-columns: repeat(auto-fill, minmax(min(100%, 22rem), 1fr)); gap: 1rem }
.board-cards:empty { display: none }
.board-card { --cell: 1.35rem; display: flex; align-items: start; gap: 1.1rem; color: inherit; text-decoration: none }
.board-card:hover { border-color: var(--primary) }
.board-card > div { display: grid; flex: 1; gap: .35rem; min-width: 0 }
.board-card h3 { font-size: 1.1rem }
.badges { display: flex; flex-wrap: wrap; gap: .35rem }
:is(.board-card, .feedback, .paper, .lines hgroup) :is(h2, h3, p, form) { margin: 0 }

.welcome { display: flex; flex-wrap: wrap; place-content: center; align-items: center; gap: 2rem 5rem; min-height: 100dvh; padding: 1.5rem }
.welcome > .stack { flex: 0 1 24rem; margin: 0 }
.welcome h1 { margin: .5rem 0 0; font-size: 2.5rem }
.welcome .board { --gutter: .6rem; width: min(17rem, 42vw) }
.welcome .tile { aspect-ratio: 1; align-items: center; justify-content: center; min-height: 0; padding: 0 }
.welcome .tile svg { width: 45%; height: 45% }
.welcome .tile.is-approved { color: var(--success) }
