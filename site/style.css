@import "stet/look";

@palette { color: #1f7a55; gray: warm }

:root {
  --forest: #103a2e;
  --paper: #fffaec;
  --dark-paper: #f1ead5;
  --dotted-line: #d9ceb2;
  --ink: #262138;
  --faint: #6b6478;
  --mango: #ffc53d;
  --pale-mango: #ffe6a6;
  --good: #1d8352;
  --dark-good: #125c38;
  --wrong: #cc3340;

  /* The gorillas lend these to their rows of the score, and to the notebook. */
  --mabel-fur: #4b4663;
  --mabel-skin: #9b90ad;
  --pupil-fur: #8d5535;
  --pupil-belly: #a96d47;

  --panel-radius: 1.25rem;
  --radius: 0.75rem;
  --font-sans: ui-rounded, "Hiragino Maru Gothic ProN", "Nunito", "Trebuchet MS", system-ui, sans-serif;
  --font-heading: var(--font-sans);
}

html, body { background: var(--forest) }
