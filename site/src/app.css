.page {
  display: grid;
  grid-template: auto minmax(0, 1fr) / minmax(0, 1fr);
  gap: 0.6rem 1rem;
  max-width: 84rem;
  height: clamp(39rem, 100dvh, 56rem);
  margin: auto;
  padding: 0.6rem 1.25rem 1.1rem;
}

header { display: flex; grid-column: 1 / -1; align-items: center; gap: 1rem; color: var(--paper) }
h1 { margin: 0; color: var(--mango); font-size: clamp(1.15rem, 4vw, 1.6rem); font-weight: 900 }
header p { margin: 0; opacity: 0.85 }

.lesson { display: grid; grid-template: minmax(0, 1fr) auto auto / minmax(0, 1fr) }

.headline { margin: 0 0 0.3rem; font-size: clamp(1.1rem, 2vw, 1.55rem); font-weight: 900; line-height: 1.15 }
.detail { margin: 0; font-size: clamp(0.92rem, 1.4vw, 1.1rem); line-height: 1.35 }
