/* There's room for his longest speech, so that the controls below stay where they are. */
.crispin {
  align-items: center;
  background: var(--muted);
  border-radius: 10px;
  display: grid;
  gap: 0.7rem;
  grid-template-columns: 3.4rem 1fr;
  margin: -0.2rem -0.4rem 0.3rem;
  min-height: 7.2rem;
  padding: 0.4rem 0.7rem;
}

.urgent { --secondary: var(--paper); background: #fbdfd6; }
svg { border-radius: 50%; }
b { color: var(--faded-ink); font-size: 0.68rem; letter-spacing: 0.05em; text-transform: uppercase; }
p { font-size: 0.86rem; line-height: 1.3; margin: 0; }
.remedies { display: flex; flex-wrap: wrap; gap: 0.4rem; margin-top: 0.4rem; }
