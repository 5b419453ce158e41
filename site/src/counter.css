.counter { align-self: stretch; grid-area: counter; }
.counter :global([role="tablist"]) { gap: 0.25rem; }
.counter :global([role="tab"]) { flex: auto; justify-content: center; }
.stack { --gap: 0.55rem; border: 0; margin: 0; min-width: 0; padding: 0.8rem 0 0; }
