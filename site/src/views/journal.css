section { padding: 0.8rem 0.9rem; border-radius: var(--panel-radius); background: var(--paper) }
section:last-of-type { flex: 1 }
h2 { display: flex; align-items: baseline; justify-content: space-between; margin: 0 0.3rem 0.4rem; font-size: 1.05rem; font-weight: 900 }
h2 small { color: var(--faint); font-size: 0.78rem; font-weight: 600 }
p { margin: 0 0.3rem; color: var(--faint); font-size: 0.92rem; font-style: italic }
.progress { margin-top: 0.3rem; color: var(--ink); font-size: 0.9rem; font-style: normal; font-weight: 700 }
.plan { margin-top: 0.5rem }
ul { margin: 0; padding: 0; list-style: none }
li { margin: 0; align-items: center }

.figures li { display: flex; gap: 0.7rem; height: clamp(1.85rem, 5.1dvh, 2.9rem); padding: 0 0.5rem; border-radius: 0.6rem; color: var(--faint) }
.figures .mastered, .figures [aria-current] { color: var(--ink); font-weight: 700 }
.figures [aria-current] { background: var(--pale-mango) }
.title { flex: 1 }

.pattern { display: flex; gap: 3px }
.pattern i { width: 10px; height: 10px; border-radius: 50%; background: currentColor; scale: 0.3 }
.pattern .struck { scale: 1 }

.bananas, .bananas span { display: flex; color: #cfc5ab }
.bananas :global(svg) { width: 1.3rem; height: 1.3rem }
.bananas .won { color: #8a5a00; animation: ripen 700ms ease-out }
.won :global(svg) { fill: var(--mango) }

.habits li { display: grid; grid-template-columns: 8.8rem 1fr 1.6rem; gap: 0.3rem; padding: 0.15rem 0.3rem; font-size: 0.9rem }
.habits b { text-align: end }
.bar { height: 0.55rem; border-radius: 1rem; background: var(--dark-paper); overflow: hidden }
.bar i { display: block; height: 100%; border-radius: inherit; background: var(--mabel-skin); transition: width 400ms }
.worry { color: var(--wrong); font-weight: 700 }
.worry i { background: var(--wrong) }

@keyframes ripen { from { scale: 2.6; rotate: -50deg } }

/* Beside the lesson, on a short screen, the figures leave room for all of the notebook. */
@media (min-width: 1041px) and (max-height: 720px) {
  .figures li { height: 1.75rem }
}

@media (prefers-reduced-motion: reduce) {
  .bananas .won { animation: none }
}

@media (forced-colors: active) {
  .pattern i, .bar i { background: CanvasText }
  .worry .bar i { background: Highlight }
  .bar, .figures [aria-current] { outline: 1px solid }
}
