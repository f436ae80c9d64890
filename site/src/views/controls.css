.controls { display: grid; grid-template: "again pad duet" / 1fr minmax(0, 22rem) 1fr; gap: 0.6rem 1rem; align-items: center; padding: 0.9rem 0 0.4rem }
.side { display: flex }
.side:first-child { grid-area: again; justify-content: end }
.side:last-child { grid-area: duet; justify-content: start }

button:not(.pad) { border: 2px solid #ffffff40; border-radius: 2rem; background: none; color: var(--paper); font-weight: 700; white-space: nowrap }
button:not(.pad):hover { background: #ffffff1f }
button:focus-visible { outline: 3px solid var(--paper); outline-offset: 2px }
.pad:focus-visible { outline-color: var(--edge); outline-offset: -9px }

.locked { display: flex; gap: 0.45rem; align-items: center; color: #b4d0c2; font-size: 0.8rem; line-height: 1.2 }

.pad {
  --edge: #a79a78;
  grid-area: pad;
  display: flex;
  flex-direction: column;
  gap: 0;
  height: 4.5rem;
  border: 0;
  border-radius: 2.25rem;
  background: var(--paper);
  box-shadow: 0 7px 0 var(--edge);
  color: var(--ink);
  font-size: 1.55rem;
  font-weight: 900;
  line-height: 1.15;
  touch-action: none;
  user-select: none;
  -webkit-user-select: none;
  -webkit-tap-highlight-color: transparent;
  transition: translate 40ms, box-shadow 40ms;
}

.pad small { color: inherit; font-size: 0.75rem; font-weight: 600; opacity: 0.75 }
.drum { --edge: #b97c00; background: var(--mango) }
.resting { --edge: #0a2a21; background: #27604d; color: #d5eadf }
.hit, .pad:active { translate: 0 5px; box-shadow: 0 2px 0 var(--edge) }

/* In a narrow window, the small buttons go in a row under the big one, and keep to its edges. */
@media (max-width: 760px) {
  .controls { grid-template: "pad pad" auto "again duet" 2.5rem / 1fr 1fr; gap: 1rem 0.5rem }
  .pad { height: 5.25rem }
  .side:first-child { justify-content: start }
  .side:last-child { justify-content: end }
}

/* With no room for such a row, they shrink and their words wrap. */
@container cramped (width) {
  .pad { padding: 0 }
  .side :is(button, .locked) { flex: 1; font-size: 0.7rem; line-height: 1.1; text-align: center }
  .side button { height: auto; padding-block: 0.3rem; border-radius: 1rem; white-space: normal }

  /* They go on each side of the big one. */
  @container upright (width) {
    .controls { grid-template: "again pad duet" 4rem / minmax(0, 1fr) minmax(0, 2.2fr) minmax(0, 1fr); gap: 0.35rem; padding: 0.45rem 0 0.75rem }
    .pad { height: 4rem; font-size: clamp(1rem, 5vw, 1.3rem) }
    .side :is(button, .locked) { flex-direction: column; gap: 0.1rem }
    .side button { padding-inline: 0.15rem }
  }
}

/* They go under the big one, which is beside the score. */
@container sideways (width) {
  .controls { grid-template: "pad pad" minmax(0, 1fr) "again duet" 2.6rem / minmax(0, 1fr) minmax(0, 1fr); gap: 0.75rem 0.35rem; padding: 0.45rem 0 0 }
  .pad { height: 100%; font-size: clamp(1rem, 3vw, 1.3rem) }
  .side :is(button, .locked) { gap: 0.25rem; padding-inline: 0.4rem }
}

@media (forced-colors: active) {
  .pad { border: 3px solid }
}
