.records { --background: var(--paper); grid-area: records; }
.sheet { min-height: 9rem; padding-top: 0.8rem; }
