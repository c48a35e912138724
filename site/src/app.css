main > :global([role="tabpanel"]) { margin: 0; padding: 0 }
.tools { display: flex; margin-inline-start: auto }
