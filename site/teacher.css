/* A teacher's screens. */
.class-heading hgroup { flex: 1 1 20rem }
.class-columns { --column-width: 19rem }
.class-code { font: 700 2.2rem/1.2 ui-monospace, monospace; letter-spacing: .06em; color: var(--primary-text) }

/* A list or a table would cut a long address short, and perhaps hide the part that differs. */
.email { display: block; white-space: normal; overflow-wrap: anywhere }

.waiters { outline: 0 }
.waiters .turn { flex: none; min-width: 1.25rem; text-align: end }
.waiters :is(strong, .wanted) { display: block; white-space: normal }
.waiters button { flex: none }

.task-forms { display: grid; grid-template-columns: repeat(3, minmax(0, 1fr)); gap: 1rem }
.task-forms .card { --gap: .6rem; padding: 1rem }
.task-forms input { width: 100% }
.task-numbers { display: grid; grid-template-columns: minmax(0, 1.6fr) minmax(0, .9fr) minmax(0, 1.1fr); align-items: start; gap: .5rem }
.editor > footer { position: sticky; bottom: 0; padding-block: .75rem; border-top: 1px solid var(--border); background: var(--background) }
.editor > footer .alert { flex: 1 1 20rem }
@media (max-width: 900px) {
  .task-forms { grid-template-columns: minmax(0, 1fr) }
  .editor > footer { position: static }
}

.papers { display: grid; grid-template-columns: minmax(0, 1fr); gap: 1rem; max-width: 50rem; outline: 0 }
.decision { display: flex; flex-flow: row wrap; align-items: start; justify-content: end; gap: .5rem }
.decision > div { flex: 1 1 18rem }
.decision textarea { min-height: 0 }
.portrait { --cell: 1.2rem; gap: 1rem }
.paper .response { padding-inline-start: 1rem; border-inline-start: 3px solid var(--border) }
.stats { grid-template-columns: repeat(3, minmax(0, 1fr)) }
.legend { font-size: .85rem; color: var(--muted-foreground) }
.legend .mini { grid-template-columns: .7rem; margin-inline-end: .35rem }
td .mini { margin-block: .3rem }

/* In a draft, each of extra/sortable's rows is just its tile, with the handle in a corner. */
.board > li { position: relative; align-items: stretch; padding: 0; border: 0; border-radius: 1rem }
.board > li .tile { height: 100% }
.board > li button { position: absolute; z-index: 1; inset: auto .4rem .4rem auto }
