/* The height is fixed so that nothing below jumps about as people come and go. */
.jobs { background: #f6eddb; border-radius: 8px; height: 16.6rem; overflow-y: auto; padding: 0.3rem; }
.idle { display: grid; gap: 0.3rem; height: 100%; padding: 1rem; place-content: center; place-items: center; text-align: center; }
.idle p { margin: 0; }

.job {
  align-items: center;
  background: var(--paper);
  border-left: 5px solid var(--sole);
  border-radius: 5px;
  display: grid;
  gap: 0.4rem;
  grid-template-columns: 1fr 11rem;
  line-height: 1.25;
  margin-bottom: 0.3rem;
  padding: 0.3rem 0.4rem 0.3rem 0.5rem;
}

/* The choice of sole and the button don't fit beside a name, so they get a line of their own. */
.sendable { grid-template-columns: 1fr auto; }
.sendable > div { align-items: baseline; column-gap: 0.5rem; display: flex; flex-wrap: wrap; grid-column: 1 / -1; }
.sendable > button { font-size: 0.8rem; }

.commission { background: #f6eddb; border-left: 5px solid var(--sole); border-radius: 5px; display: grid; gap: 0.3rem; line-height: 1.25; margin: 0; padding: 0.4rem 0.5rem; }

small { color: var(--faded-ink); display: block; font-size: 0.75rem; }
select { font-size: 0.8rem; width: 100%; }
.progress { font-size: 0.8rem; font-weight: 400; gap: 0.2rem; }
progress { --primary: var(--sole); width: 100%; }

.diary { font-size: 0.82rem; list-style: none; margin: 0; min-height: 7.6rem; padding: 0; }
.diary li.muted { display: block; }
.diary li { display: grid; grid-template-columns: 3.3rem 1fr; margin: 0; }
