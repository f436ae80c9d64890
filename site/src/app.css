.page {
  display: grid;
  grid-template: auto minmax(0, 1fr) / minmax(0, 1fr) 18rem;
  gap: 0.6rem 1rem;
  max-width: 84rem;
  height: clamp(39rem, 100dvh, 56rem);
  margin: auto;
  padding: 0.6rem 1.25rem 1.1rem;
  background: none;
  color: var(--ink);
}

header { display: flex; grid-column: 1 / -1; align-items: center; gap: 1rem; color: var(--paper) }
h1 { margin: 0; color: var(--mango); font-size: clamp(1.15rem, 4vw, 1.6rem); font-weight: 900 }
header p { margin: 0; opacity: 0.85 }
.tools { display: flex; align-items: end; gap: 0.5rem; margin-left: auto }
aside { display: flex; flex-direction: column; gap: 1rem }

.lesson { display: grid; grid-template: minmax(0, 1fr) auto auto / minmax(0, 1fr) }

.headline { margin: 0 0 0.3rem; font-size: clamp(1.1rem, 2vw, 1.55rem); font-weight: 900; line-height: 1.15 }
.detail { margin: 0; font-size: clamp(0.92rem, 1.4vw, 1.1rem); line-height: 1.35 }
.news { margin: 0.2rem 0 0; color: var(--dark-good); font-size: clamp(0.85rem, 1.4vw, 1.1rem); font-weight: 700; line-height: 1.25 }

.sheet { height: 11.5rem; border-radius: 0 0 var(--panel-radius) var(--panel-radius); background: var(--paper); overflow: hidden }

.steps { display: grid; grid-template-columns: repeat(3, 1fr); gap: 2rem; align-content: center; height: 100%; margin: 0; padding: 0 2rem; list-style: none }
.steps li { position: relative; margin: 0; padding-left: 3.1rem; color: var(--faint); line-height: 1.35; counter-increment: step }
.steps b { display: block; color: var(--ink); font-size: 1.2em }

.steps li::before {
  content: counter(step);
  position: absolute;
  left: 0;
  display: grid;
  place-items: center;
  width: 2.3rem;
  height: 2.3rem;
  border-radius: 50%;
  background: var(--mango);
  color: var(--ink);
  font-weight: 900;
}

/* A small laptop has no room for the motto. */
@media (max-width: 1240px) {
  header p { display: none }
}

/* On a tablet or a phone, the figures and the notebook go under the lesson. */
@media (max-width: 1040px) {
  .page { grid-template-columns: minmax(0, 1fr); height: auto }
  .lesson { height: clamp(36rem, 100dvh - 4rem, 42rem) }
  aside { display: grid; grid-template-columns: repeat(auto-fit, minmax(17rem, 1fr)) }
}

/*
The phones' sizes are written only here. Each gives the page some of these names, and any style
sheet can ask for one with `@container NAME (width)`. The `(width)` is always true, and is there
because most browsers won't take a name alone.

  phone      any of them
  upright    or else sideways
  tall       or else short, where the header and the lesson have to fill the window exactly
  cramped    short, or too slim for a row of small buttons

In a sheet, the phones' blocks follow those for larger screens. No two that fit the same phone set
the same property, so their own order doesn't matter.
*/
@media (max-width: 640px) and (height > 740px) {
  .page { container: phone upright tall / inline-size; gap: 0.4rem; padding: 0.2rem 0.5rem 1rem }

  @media (max-width: 359px) {
    .page { container-name: phone upright tall cramped }
  }
}

@media (max-width: 640px) and (max-height: 740px) and (orientation: portrait) {
  .page { container: phone upright short cramped / inline-size; --header: 3.3rem; gap: 0.3rem; padding: 0.2rem 0.5rem 1rem }
}

@media (max-width: 1040px) and (max-height: 640px) and (orientation: landscape) {
  .page { container: phone sideways short cramped / inline-size; --header: 2.4rem; gap: 0.3rem; padding: 0.2rem 0.5rem 1rem }
}

@container phone (width) {
  header { gap: 0.4rem }
  h1 { line-height: 1.15 }
  .steps { grid-template-columns: 1fr }
}

@container tall (width) {
  h1 { font-size: clamp(0.8rem, 3.8vw, 1.15rem) }
  .news { font-size: clamp(0.75rem, 3.8vw, 0.92rem) }
  .steps { gap: 0.35rem; padding: 0 0.9rem; font-size: 0.82rem }
}

@container short (width) {
  header { min-height: var(--header) }
  .headline { margin-bottom: 0.15rem; font-size: 1.05rem }
  .detail { font-size: 0.875rem; line-height: 1.25 }
  .news { font-size: 0.8rem }
  .sheet { height: 8.25rem }
  .steps { gap: 0.25rem; padding: 0 0.7rem; font-size: 0.75rem }
  .steps li { padding-left: 2.1rem; line-height: 1.25; min-height: 1.6rem; align-content: center }
  .steps b { display: inline; margin-right: 0.4em }
  .steps li::before { top: calc(50% - 0.8rem); width: 1.6rem; height: 1.6rem }

  @container upright (width) {
    h1 { font-size: clamp(0.8rem, 3.8vw, 1.1rem) }
    .lesson { height: max(28rem, 100dvh - var(--header) - 0.5rem) }
  }
}

/* The buttons go beside the score, and her words can make the lesson taller than the window. */
@container sideways (width) {
  h1 { font-size: clamp(0.8rem, 2.3vw, 1.1rem) }

  .lesson {
    grid-template: minmax(0, 1fr) auto / minmax(0, 1fr) clamp(12rem, 28vw, 16rem);
    column-gap: 0.5rem;
    height: auto;
    min-height: max(17rem, 100dvh - var(--header) - 0.5rem);
    padding-bottom: 0.4rem;
  }
}
