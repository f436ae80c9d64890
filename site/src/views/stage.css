.stage {
  position: relative;
  display: grid;
  grid-template: minmax(0, 1fr) / minmax(0, 37fr) minmax(0, 42fr) minmax(0, 21fr);
  padding: 1.25rem 2.5rem 0.9rem 1.5rem;
  overflow: hidden;
  border-radius: var(--panel-radius) var(--panel-radius) 0 0;
}

.teacher, .pupil, .speech { position: relative }
.teacher { align-self: end; max-height: 100%; width: 100%; aspect-ratio: 430 / 420 }
.pupil { align-self: end; max-height: 50%; width: 100%; aspect-ratio: 430 / 420 }

.speech {
  z-index: 1;
  align-self: start;
  padding: 1rem 1.2rem 1.1rem;
  border: 3px solid var(--ink);
  border-radius: 1.25rem;
  background: var(--paper);
  box-shadow: 0 5px 0 #0000001f;
}

.speech::after {
  content: "";
  position: absolute;
  top: 2.6rem;
  right: -12px;
  width: 21px;
  height: 21px;
  border: solid var(--ink);
  border-width: 3px 3px 0 0;
  background: var(--paper);
  rotate: 45deg;
}

.shout {
  position: absolute;
  top: 2%;
  left: 80%;
  color: var(--mango);
  font: 900 clamp(1.6rem, 3.6vw, 3rem) / 1 var(--font-heading);
  white-space: nowrap;
  -webkit-text-stroke: 7px var(--ink);
  paint-order: stroke;
  rotate: -7deg;
  animation: pop 130ms ease-out;
}

.whisper { color: var(--paper); font-style: italic }

@keyframes pop { from { scale: 1.35 } }

/* Crossing off a slip can come with all her other news, so the bubble makes more room for words. */
@media (min-width: 641px) {
  .speech:has(:global(.about-slip)) { margin: -0.75rem -1rem 0; padding: 0.5rem 0.7rem }
}

@media (max-width: 640px) {
  .stage { grid-template: minmax(8.6rem, auto) minmax(0, 1fr) / 62fr 38fr; padding: 0.6rem 0.7rem 0.4rem }
  .speech { grid-column: 1 / -1; padding: 0.55rem 0.8rem 0.65rem }
  .speech::after { top: auto; right: 66%; bottom: -12px; rotate: 135deg }
  .pupil { max-height: 58% }
  .shout { top: 8%; left: 82% }
}

@media (max-width: 640px) and (max-height: 740px), (max-width: 1040px) and (max-height: 640px) {
  .speech { padding: 0.45rem 0.7rem 0.55rem }
}

@media (max-width: 640px) and (max-height: 740px) {
  .stage { grid-template-rows: minmax(6.4rem, auto) minmax(0, 1fr) }
}

@media (max-width: 1040px) and (max-height: 640px) and (orientation: landscape) {
  .stage {
    grid-column: 1 / -1;
    grid-template: minmax(0, 1fr) / minmax(0, 52fr) minmax(0, 32fr) minmax(0, 16fr);
    padding: 0.5rem 0.7rem 0.3rem;
    border-bottom-right-radius: var(--panel-radius);
  }

  /* Only her words can make the clearing taller, in a window that's too small for them. */
  .teacher { position: absolute; grid-area: 1 / 2 / 2 / 3; bottom: 0 }
  .pupil { position: absolute; grid-area: 1 / 3 / 2 / 4; bottom: 0 }

  .speech { grid-column: auto }
  .speech:has(:global(.about-slip)) { margin: 0 }
  .speech::after { top: 1.6rem; right: -12px; bottom: auto; rotate: 45deg }
  .shout { top: 6%; left: 72% }
}

@media (prefers-reduced-motion: reduce) {
  .shout { animation: none }
}

/* It's part of the picture, and in a contrast theme's one color its outline would blot it out. */
@media (forced-colors: active) {
  .shout { forced-color-adjust: none }
}
