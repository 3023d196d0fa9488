.map { display: grid; gap: 0.25rem; padding: 0.6rem 0.9rem; }
header { display: flex; align-items: baseline; justify-content: space-between; }
h2 { font-size: 1.15rem; }
.tally { color: var(--soft-ink); white-space: nowrap; }
.tally strong { color: var(--asleep); font-size: 1.15rem; }

svg { width: 100%; max-width: 30rem; margin: auto; }
text { font-size: 12px; }
.across { fill: var(--soft-ink); text-anchor: middle; }
.down { font-weight: 600; text-anchor: end; }

.mark-sleeps { --mark: #4a74b5; }
.mark-copes { --mark: #b5dcb0; }
.mark-upset { --mark: #ee9560; }
.mark-unknown { --mark: #f1e9d8; }
.ring { fill: var(--mark); stroke: var(--paper); stroke-width: 1.3; transition: fill 0.8s 0.2s; }
.ripple { cursor: pointer; }
.beyond { cursor: help; }
.beyond .ring { stroke-width: 3; }

.cursor { fill: none; stroke: var(--ink); stroke-width: 1.6; opacity: 0; }
.band { stroke: white; stroke-width: 2.4; }
.dashes { stroke-width: 2.4; stroke-dasharray: 3 3; }
.ripple:not(.beyond):hover .cursor { opacity: 0.45; }
.ripple .cursor.planned, .ripple:not(.beyond):hover .planned { opacity: 1; }

.wash { animation: wash 0.5s backwards; }
.comfort { fill: var(--curious); }
.fear { fill: var(--panic); }
@keyframes wash { from { opacity: 0; } }

.pin { pointer-events: none; }
.pin :is(path, rect, circle) { fill: var(--site); stroke: var(--ink); stroke-width: 1.1; }
.pin text { fill: var(--ink); font-size: 11px; font-weight: 700; text-anchor: middle; }

.legend { display: flex; flex-wrap: wrap; justify-content: center; gap: 0 0.9rem; margin: 0; padding: 0; font-size: 0.8rem; }
.legend li { display: flex; align-items: center; gap: 0.3rem; }
.legend i { width: 0.8rem; height: 0.8rem; border-radius: 50%; background: var(--mark); }
.key { color: var(--soft-ink); font-size: 0.8rem; line-height: 1.25; text-align: center; }

/* Forced colors replace the paper and the legend's colors, but leave a drawing's own alone. */
@media (forced-colors: active) {
  .across, .down { fill: CanvasText; }
  .cursor rect { stroke: CanvasText; stroke-width: 2.6; }
  .legend i { forced-color-adjust: none; outline: 1px solid CanvasText; }
}
