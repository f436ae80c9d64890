.chart {
  --her-row: 4.6rem;
  --your-row: 8.4rem;
  --dot: 1.6rem;
  position: relative;
  height: 100%;
  padding: 0 1.25rem 0 5.25rem;
}

.name { position: absolute; left: 1.25rem; translate: 0 -50%; font-size: 0.95rem }
.hers { top: var(--her-row); color: var(--mabel-fur) }
.yours { top: var(--your-row); color: var(--pupil-fur) }

.track { position: relative; height: 100% }
.track::before { content: ""; position: absolute; inset: var(--your-row) 0 auto; border-top: 2px dotted var(--dotted-line) }
.band, .cell, .dot { position: absolute; transition: left 500ms, width 500ms }

.band { top: 0.7rem; height: 5.3rem; padding: 0.15rem 0.6rem; border-radius: 0.8rem; background: var(--dark-paper); overflow: hidden; white-space: nowrap }
.band small { color: var(--faint); font-size: 0.75rem; font-weight: 600 }
.band.trouble { background: var(--pale-mango) }

.cell { top: var(--her-row) }
.dot { top: var(--your-row) }
i { position: absolute; width: var(--dot); height: var(--dot); border-radius: 50%; translate: -50% -50% }
span { position: absolute; translate: -50%; white-space: nowrap; font-weight: 800 }

.cell span { bottom: 1.1rem; font-size: 0.95rem }
.cell i { transition: scale 250ms, background-color 250ms }
.beat i { background: var(--mabel-fur) }
.gap i { --dot: 0.35rem; background: #c4b999 }
.rest i { border: 2px dashed var(--faint) }
.rest span { color: var(--faint); font-style: italic; font-weight: 600 }
.spot i { outline: 3px solid #e08a00; outline-offset: 2px }
.lit i { scale: 1.35; background: #f59f00; transition: none }

.dot i { background: var(--pupil-belly); animation: land 180ms ease-out }
.dot span { top: 1.05rem; color: var(--wrong); font-size: 0.85rem }
.dot i::after { position: absolute; inset: 0; color: white; font: 900 calc(var(--dot) * 0.6) / var(--dot) var(--font-sans); text-align: center }
.right i { background: var(--good) }
.right i::after { content: "✓" }
.wrong i { background: var(--wrong) }
.wrong i::after { content: "!" }
.hole i { border: 3px dashed var(--wrong); background: var(--paper) }

svg { position: absolute; top: var(--her-row); width: 100%; height: calc(var(--your-row) - var(--her-row)); overflow: visible }
line { stroke: var(--good); stroke-width: 3; animation: appear 700ms }
line.wrong { stroke: var(--wrong) }

@keyframes land { from { scale: 1.7 } }
@keyframes appear { 0%, 60% { opacity: 0 } }

/* On a small laptop or a tablet, the longest phrase's words would run together. */
@media (max-width: 1140px) {
  .cell span { font-size: 0.8rem }
}

@container phone (width) {
  .chart { --dot: 1.05rem; padding-right: 0.6rem }
  .name { left: 0.7rem; font-size: 0.7rem }
  .hers { display: none }
  .band { padding: 0 0.3rem }
  .band small { font-size: 0.62rem }
  .cell span { bottom: 0.8rem; font-size: 0.65rem }
  .offbeat span { bottom: 1.55rem }
  .dot span { top: 0.75rem; font-size: 0.7rem }
}

@container tall (width) {
  .chart { padding-left: 0.6rem }
  .yours { top: calc(var(--your-row) + 2.3rem) }
}

@container short (width) {
  .chart { --her-row: 3.7rem; --your-row: 5.7rem; padding-left: 1.3rem }
  .yours { top: calc(var(--your-row) + 1.95rem) }
  .band { top: 0.3rem; height: 4.3rem; line-height: 1 }
}

@media (prefers-reduced-motion: reduce) {
  .band, .cell, .dot { transition: none }
  .dot i { animation: none }
}

/* A contrast theme takes away backgrounds, unless they're in its own colors. */
@media (forced-colors: active) {
  :is(.beat, .gap, .dot) i { background: CanvasText }
  .lit i { background: Highlight }
  .dot i::after { color: Canvas; forced-color-adjust: none }
  .wrong i { border-radius: 15% }
  .hole i { background: Canvas }
  .band.trouble { outline: 2px solid Highlight; outline-offset: -2px }
  line, line.wrong { stroke: CanvasText }
  line.wrong { stroke-dasharray: 4 }
}
