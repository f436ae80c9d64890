@import "stet/look";

@palette { color: #1f7a55; gray: warm }

:root {
  --forest: #103a2e;
  --paper: #fffaec;
  --ink: #262138;
  --faint: #6b6478;
  --mango: #ffc53d;
  --good: #1d8352;
  --wrong: #cc3340;
  --panel-radius: 1.25rem;
  --radius: 0.75rem;
  --font-sans: ui-rounded, "Hiragino Maru Gothic ProN", "Nunito", "Trebuchet MS", system-ui, sans-serif;
  --font-heading: var(--font-sans);
}

html, body { background: var(--forest) }
