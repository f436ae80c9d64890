.lane { --slot: 3.3rem; --dot: 1.6rem; --now: 30%; position: relative; height: 100%; overflow: hidden }
.line { position: absolute; inset: 0.5rem auto 0.5rem var(--now); width: 0.6rem; border-radius: 1rem; background: var(--mango); translate: -50% }
.belt { position: absolute; inset: 0 auto 0 var(--now); display: flex; will-change: translate }
.slot { position: relative; flex: none; width: var(--slot) }
.bar::before { content: ""; position: absolute; inset: 0.8rem auto 0.8rem calc(var(--slot) / -2); border-left: 2px dotted var(--dotted-line) }

.hers, .yours { position: absolute }
.hers { top: 3.8rem; color: var(--mabel-fur) }
.yours { top: 8.8rem; color: var(--pupil-fur) }
.name { left: 0; width: 6.5rem; padding: 2.4rem 0 2.4rem 1.25rem; background: linear-gradient(90deg, var(--paper) 70%, transparent); font-size: 0.95rem; translate: 0 -50% }

span { position: absolute; bottom: 1.05rem; translate: -50%; font-size: 0.9rem; font-weight: 800 }
span:has(+ .rest) { color: var(--faint); font-style: italic; font-weight: 600 }
i { position: absolute; width: var(--dot); height: var(--dot); border-radius: 50%; translate: -50% -50% }
.beat { background: currentColor }
.rest { border: 2px dashed var(--faint) }
.landed .beat { background: var(--good); animation: ring 400ms ease-out }
.missed .beat { border: 3px dashed var(--wrong); background: none }

.recap { display: flex; flex-wrap: wrap; gap: 0.6rem; place-content: center; height: 100%; margin: 0; padding: 0 1rem; list-style: none }
.recap li { min-width: 20%; margin: 0; padding: 0.55rem 0.4rem; border-radius: 0.8rem; background: var(--dark-paper); text-align: center }
.recap b { display: block; font-size: 1.4em; font-weight: 900 }
.recap .whole { background: #d3efd9; color: var(--dark-good) }

@keyframes ring { from { box-shadow: 0 0 0 0 var(--good) } to { box-shadow: 0 0 0 1.2rem transparent } }

@container phone (width) {
  .lane { --slot: 2.1rem; --dot: 1.25rem }
  .name { width: 3.8rem; padding-left: 0.6rem; font-size: 0.75rem }
  span { bottom: 0.85rem; font-size: 0.7rem }
  .recap { gap: 0.35rem; padding: 0 0.3rem; font-size: 0.75rem }
}

@container short (width) {
  .hers { top: 2.8rem }
  .yours { top: 6.5rem }
  .name { padding-block: 1.8rem }
  .recap li { padding-block: 0.3rem }
}

@media (forced-colors: active) {
  .line, .landed .beat { background: Highlight }
  .beat { background: CanvasText }
  .missed .beat, .name { background: Canvas }
}
