.stage {
  /* The margin of a full bubble, which spreads into this padding. */
  --spread: -0.75rem -1rem 0;
  position: relative;
  display: grid;
  grid-template: minmax(0, 1fr) / minmax(0, 37fr) minmax(0, 42fr) minmax(0, 21fr);
  padding: 1.25rem 2.5rem 0.9rem 1.5rem;
  overflow: hidden;
  border-radius: var(--panel-radius) var(--panel-radius) 0 0;
}

.teacher, .pupil, .speech { position: relative }
.teacher { align-self: end; max-height: 100%; width: 100%; aspect-ratio: 430 / 420 }
.pupil { align-self: end; max-height: 50%; width: 100%; aspect-ratio: 430 / 420 }

.speech {
  z-index: 1;
  align-self: start;
  padding: 1rem 1.2rem 1.1rem;
  border: 3px solid var(--ink);
  border-radius: 1.25rem;
  background: var(--paper);
  box-shadow: 0 5px 0 #0000001f;
}

.speech::after {
  content: "";
  position: absolute;
  top: 2.6rem;
  right: -12px;
  width: 21px;
  height: 21px;
  border: solid var(--ink);
  border-width: 3px 3px 0 0;
  background: var(--paper);
  rotate: 45deg;
}

.shout {
  position: absolute;
  top: 2%;
  left: 80%;
  color: var(--mango);
  font: 900 clamp(1.6rem, 3.6vw, 3rem) / 1 var(--font-heading);
  white-space: nowrap;
  -webkit-text-stroke: 7px var(--ink);
  paint-order: stroke;
  rotate: -7deg;
  animation: pop 130ms ease-out;
}

.whisper { color: var(--paper); font-style: italic }

@keyframes pop { from { scale: 1.35 } }

/* Crossing off a slip can come with all her other news. So in a window that's wider than an upright
   phone, the bubble makes more room for words. */
@media (min-width: 641px) {
  .speech:has(:global(.about-slip)) { margin: var(--spread); padding: 0.5rem 0.7rem }
}

/* In one that's no wider, the pupil is drawn larger. */
@media (max-width: 640px) {
  .pupil { max-height: 58% }
}

/* Her words go above the gorillas. */
@container upright (width) {
  .stage { grid-template-columns: 62fr 38fr; padding: 0.6rem 0.7rem 0.4rem }
  .speech { grid-column: 1 / -1 }
  .speech::after { top: auto; right: 66%; bottom: -12px; rotate: 135deg }
  .shout { top: 8%; left: 82% }

  @container short (width) {
    .stage { grid-template-rows: minmax(6.4rem, auto) minmax(0, 1fr) }
  }
}

@container tall (width) {
  .stage { grid-template-rows: minmax(8.6rem, auto) minmax(0, 1fr) }
  .speech { padding: 0.55rem 0.8rem 0.65rem }
}

@container short (width) {
  .speech { padding: 0.45rem 0.7rem 0.55rem }
}

/* The clearing runs across the top of both the score and the buttons. */
@container sideways (width) {
  .stage {
    --spread: 0;
    grid-column: 1 / -1;
    grid-template-columns: minmax(0, 52fr) minmax(0, 32fr) minmax(0, 16fr);
    padding: 0.5rem 0.7rem 0.3rem;
    border-bottom-right-radius: var(--panel-radius);
  }

  /* Only her words can make the clearing taller, in a window that's too small for them. */
  .teacher { position: absolute; grid-area: 1 / 2 / 2 / 3; bottom: 0 }
  .pupil { position: absolute; grid-area: 1 / 3 / 2 / 4; bottom: 0 }

  .speech::after { top: 1.6rem }
  .shout { top: 6%; left: 72% }
}

@media (prefers-reduced-motion: reduce) {
  .shout { animation: none }
}

/* It's part of the picture, and in a contrast theme's one color its outline would blot it out. */
@media (forced-colors: active) {
  .shout { forced-color-adjust: none }
}
