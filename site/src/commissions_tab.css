.offer { border-left: 5px solid var(--sole); border-radius: 5px; display: grid; font-size: 0.82rem; gap: 0.15rem; line-height: 1.3; outline: none; padding: 0.1rem 0.5rem; }
.offer.open { background: var(--muted); gap: 0.3rem; padding-block: 0.4rem 0.5rem; }
.offer:not(.open) h3 { font-size: 0.95rem; }
p { margin: 0; }

.lacks { color: var(--loss); margin: 0; padding-left: 1.1rem; }
.lacks li { margin: 0; }
.ready { color: #33712f; }
#prospect { font-size: 0.9rem; }

.accept { align-items: center; display: grid; gap: 0.6rem; grid-template-columns: 1fr auto; }
.made { font-size: 0.82rem; font-weight: 400; gap: 0.2rem; }
progress { --primary: var(--sole); width: 100%; }
