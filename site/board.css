/* Boards, at full size and as thumbnails. A square's class sets --ink, which colors both. */
.is-mine { --ink: var(--primary) }
.is-waiting { --ink: var(--warning-mark) }
.is-sent-back { --ink: var(--destructive) }
.is-approved { --ink: var(--success-mark) }

.board { --gutter: 1rem; position: relative; display: grid; grid-template-columns: repeat(3, minmax(0, 1fr)); grid-auto-rows: 1fr; gap: var(--gutter) }
.stroke { position: absolute; inset: calc(var(--gutter) / -2); width: calc(100% + var(--gutter)); max-width: none; height: calc(100% + var(--gutter)) }
.stroke line { stroke: var(--ink, var(--primary)); stroke-width: 16px; vector-effect: non-scaling-stroke }

.tile {
  position: relative; display: flex; flex-direction: column; gap: .4rem; min-height: 10.5rem; padding: .85rem;
  border: 2px solid var(--border); border-radius: 1rem; background: var(--card); color: inherit; text-decoration: none;
  transition: border-color .15s, opacity .15s, box-shadow .15s;
}
.tile:is(.is-mine, .is-waiting, .is-sent-back, .is-approved) { border-color: var(--ink); background: color-mix(in oklab, var(--ink) 8%, var(--card)) }
.tile:is(.is-mine, .is-waiting, .is-sent-back, .is-approved) .badge { padding-inline: 0; background: none; font-weight: 700 }
.tile.is-full { background: repeating-linear-gradient(-45deg, var(--card) 0 8px, var(--muted) 8px 16px) }
.tile.is-empty { border-style: dashed; color: var(--muted-foreground) }
.tile.is-empty .kind { display: none }
.task-title { font-size: 1.1rem; line-height: 1.25 }
.tile .instructions { display: -webkit-box; -webkit-box-orient: vertical; -webkit-line-clamp: 3; overflow: hidden; font-size: .85rem; color: var(--muted-foreground) }
.tile-foot { display: flex; flex-wrap: wrap; align-items: center; justify-content: space-between; gap: .3rem; margin-top: auto; font-size: .85rem }
.holders { font-size: .85rem; font-weight: 500 }

.kind { display: flex; align-items: center; gap: .4rem; font-size: .8rem }
.kind svg { box-sizing: content-box; flex: none; width: 1rem; height: 1rem; padding: .3rem; border-radius: .5rem; background: var(--tint) }
.kind .minutes { color: var(--muted-foreground); white-space: nowrap }
.tile .minutes { margin-inline-start: auto }
.kind-writing { color: var(--ink-1); --tint: var(--tint-1) }
.kind-reading { color: var(--ink-2); --tint: var(--tint-2) }
.kind-solving { color: var(--ink-3); --tint: var(--tint-3) }
.kind-making { color: var(--ink-4); --tint: var(--tint-4) }
.kind-investigating { color: var(--ink-5); --tint: var(--tint-5) }
.kind-presenting { color: var(--ink-6); --tint: var(--tint-6) }

.mini { display: inline-grid; flex: none; grid-template-columns: repeat(3, var(--cell, .7rem)); gap: 2px; vertical-align: middle }
.mini i { aspect-ratio: 1; border-radius: 22%; background: var(--ink) }
.mini .is-free { background: var(--border) }
.mini .is-free[class*=kind-] { background: color-mix(in oklab, currentcolor 22%, var(--tint)) }

/* Each state has a shape too, for those who can't tell the colors apart. */
.mini .is-approved { border-radius: 50% }
.mini .is-waiting { border-radius: 50%; background: none; box-shadow: inset 0 0 0 calc(var(--cell, .7rem) / 4) var(--ink) }
.mini .is-sent-back { clip-path: polygon(50% 0, 100% 100%, 0 100%) }
.mini .is-full { background: var(--muted-foreground); clip-path: polygon(20% 0, 50% 30%, 80% 0, 100% 20%, 70% 50%, 100% 80%, 80% 100%, 50% 70%, 20% 100%, 0 80%, 30% 50%, 0 20%) }

/* A phone still gets three by three, since the lines are the point. */
@media (max-width: 640px) {
  .board { --gutter: .5rem }
  .stroke line { stroke-width: 10px }
  .tile { min-height: 7.25rem; padding: .45rem; border-radius: .75rem }
  .tile .instructions, .tile .kind b, .tile .badge svg { display: none }
  .task-title { font-size: .85rem }
  .tile .kind, .tile .badge, .tile-foot, .holders { font-size: .7rem }
}
