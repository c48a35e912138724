header { display: flex; flex-wrap: wrap; align-items: center; gap: 0.25rem 1.5rem; padding: 0.7rem 1.5rem }
h1 { margin: 0; font: italic 700 1.6rem var(--font-heading) }
main > :global([role="tabpanel"]) { margin: 0; padding: 0 }
.tools { display: flex; margin-inline-start: auto }

@media (max-width: 40rem) {
  header { gap: 0; padding: 0.4rem 1rem }
  header > :global([role="tablist"]) { order: 1; width: 100%; justify-content: space-between }
}
