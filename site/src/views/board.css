/* --unit is one unit of the SVG's viewBox, so that what's laid over the drawing scales with it.
   The numbers here match Shape's, in picture/seating.stet. */
.board-wide { --across: 800; --down: 640; --disc: 82; --words: 13.5 }
.board-narrow { --across: 400; --down: 470; --disc: 64; --words: 12 }

.board {
  --unit: min(100cqw / var(--across), 100cqh / var(--down));
  position: relative;
  width: calc(var(--across) * var(--unit));
  height: calc(var(--down) * var(--unit));
  font-size: calc(var(--words) * var(--unit));
  user-select: none;
}

svg { display: block; width: 100%; height: 100%; overflow: visible }

.road {
  fill: none;
  stroke: var(--road);
  stroke-width: calc(var(--disc) * .24px);
  transition: stroke .3s, stroke-width .3s, opacity .3s;
}

.many-lines .road:not(.idle) { stroke-width: calc(var(--disc) * .08px) }
.road.idle { stroke-width: 3; opacity: .6 }

.for-lines .road {
  fill: none;
  stroke: var(--primary);
  stroke-width: calc(var(--disc) * .13px);
  opacity: .55;
}

.for-lines .yarn.dimmed { opacity: .12 }

.yarn { transition: opacity .3s }

.shaft {
  fill: none;
  stroke: var(--yarn);
  stroke-linecap: round;
  stroke-dasharray: 8 0;
  transition: stroke-width .8s, stroke-dasharray .8s;
}

.head { fill: var(--yarn); stroke: var(--yarn); stroke-linejoin: round; stroke-width: 1.5 }
.yarn.dimmed { opacity: .22 }
.yarn.lit { filter: drop-shadow(0 0 4px var(--tint)) }
.yarn.leftover, .tag.leftover { --yarn: var(--trouble); --ink: var(--trouble) }
.leftover .shaft { stroke-dasharray: 9 7; stroke-linecap: butt }
.yarn.paid { opacity: .4 }

.tag.paid {
  border-color: var(--primary);
  background: var(--primary);
  color: var(--primary-foreground);
}

.gone .shaft { stroke-dasharray: 1 7; stroke-width: 2.5 }
.gone .head { fill: var(--paper) }
.tag.gone { border-style: dashed; text-decoration: line-through }

@starting-style {
  .yarn { opacity: 0 }
}

.sketch { stroke: var(--yarn); stroke-dasharray: 2 10; stroke-linecap: round; stroke-width: 5 }

.tag, .token { position: absolute; translate: -50% -50%; white-space: nowrap }

.tag {
  padding: 0 .45em;
  border: 1px solid var(--yarn);
  border-radius: 1em;
  background: var(--card);
  color: var(--ink);
  font-weight: 600;
  line-height: 1.4;
  pointer-events: none;
}

.token {
  display: flex;
  flex-direction: column;
  align-items: center;
  justify-content: center;
  gap: 0;
  width: calc(var(--disc) * var(--unit));
  height: calc(var(--disc) * var(--unit));
  padding: 0;
  border: .2em solid var(--yarn);
  border-radius: 50%;
  background: var(--tint);
  box-shadow: 0 .2em .6em #0002;
  color: var(--ink);
  font-size: inherit;
  line-height: 1.2;
  cursor: pointer;
  touch-action: none;
  transition: scale .15s, box-shadow .15s;
}

.for-settle .token { touch-action: auto }
.token:hover { scale: 1.05 }

.token.chosen {
  box-shadow: 0 0 0 .45em color-mix(in srgb, var(--yarn) 35%, transparent);
  scale: 1.08;
}

.token > * { max-width: 96%; overflow: hidden; text-overflow: ellipsis }
.token b { font-size: 1.25em }
.token b.long { font-size: .95em }
.token small { color: inherit; font-size: .9em }
.token small.long { font-size: .7em }

/* On a phone that's held sideways, the words don't shrink as far as the drawing does. */
@media (width >= 620px) and (height < 500px) {
  .board { font-size: max(var(--words) * var(--unit), 8px) }
  .token small { font-size: 1em }
}
