.speeds { display: flex; align-items: center; gap: 0 0.75rem }
.her-speed { margin: 0; font-size: 0.9rem; white-space: nowrap }
.her-speed b { display: inline-block; min-width: 3.2em }
.slowed b { color: var(--mango) }

.choices { display: flex; gap: 0.25rem }
.choices :global(button[aria-pressed="true"]) { border-color: var(--mango); background: var(--mango); color: var(--ink) }

/* In a narrow window, her speed goes above the choices. */
@media (max-width: 760px) {
  .speeds { flex-direction: column }
  .her-speed { font-size: 0.75rem; line-height: 1.35 }
  .choices { gap: 0.15rem }
  .choices :global(button) { padding-inline: 0.45rem; font-size: 0.8rem }
}

/* The header has height for only one row. */
@container sideways (width) {
  .speeds { flex-direction: row; gap: 0.3rem }
}
