svg { max-height: 4rem; }
.rate { fill: var(--rule); }
.rate.now { fill: #c96a28; }
text { fill: var(--faded-ink); font-size: 10px; text-anchor: middle; }

.lots { display: grid; gap: 0.4rem; grid-template-columns: repeat(3, 1fr); }
.lots button { display: block; height: auto; line-height: 1.3; padding: 0.35rem; }
small { color: var(--faded-ink); display: block; font-size: 0.75rem; font-weight: 400; }

.tool { align-items: center; display: grid; gap: 0.6rem; grid-template-columns: auto 1fr auto; line-height: 1.25; }
.emblem { background: var(--parchment); border-radius: 50%; color: #9a3a20; display: grid; height: 2rem; place-items: center; width: 2rem; }
