.counter { align-self: stretch; grid-area: counter; }
.counter :global([role="tab"]) { flex: 1; justify-content: center; }
.stack { --gap: 0.55rem; padding-top: 0.8rem; }
