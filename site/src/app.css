header { display: flex; flex-wrap: wrap; align-items: center; gap: 0.25rem 1.5rem; padding: 0.7rem 1.5rem }
h1 { margin: 0; font: italic 700 1.6rem var(--font-heading) }
main > :global([role="tabpanel"]) { margin: 0; padding: 0 }
.tools { display: flex; margin-inline-start: auto }

@media (max-width: 40rem) and (orientation: portrait) {
  header { gap: 0; padding: 0.4rem 1rem }
  header > :global([role="tablist"]) { order: 1; width: 100%; justify-content: space-between }
}

/* A phone that's held sideways has no height to spare, so the header keeps to one low row. */
@media (orientation: landscape) and ((max-width: 52rem) or (max-height: 30rem)) {
  header { flex-wrap: nowrap; gap: 0.75rem; height: 3rem; padding: 0 0.75rem }
  h1 { flex: 1; min-width: 5.5rem; max-width: max-content; font-size: 1.1rem; line-height: 1 }
}
