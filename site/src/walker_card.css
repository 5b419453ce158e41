.link { color: var(--ink); font-weight: 600; text-decoration-color: #3a221840; }
.walker-card { width: 34rem; }
.layout { align-items: start; display: grid; gap: 1rem 1.2rem; grid-template-columns: 19% 1fr; }
p { margin: 0; }

.hide { fill: var(--sole); stroke: var(--ink); stroke-width: 2; }
.stitches { fill: none; stroke: #fff4dc; stroke-dasharray: 4 4; stroke-width: 1.6; }
.make-nicks .stitches, .make-glued .stitches { display: none; }
.make-nailed .stitches { stroke: var(--ink); stroke-dasharray: 0 14; stroke-linecap: round; stroke-width: 3.5; }
.heel { fill: #3a221860; }
.bare { fill: #fff4dc70; }
.hole { fill: var(--ink); }

dl { align-items: baseline; display: grid; gap: 0.1rem 0.8rem; grid-template-columns: auto 1fr; margin: 0.6rem 0; }
dt { color: var(--faded-ink); font-weight: 400; margin: 0; }
dd { margin: 0; }
blockquote { color: var(--ink); font-family: var(--font-heading); font-size: 1.05rem; font-style: italic; line-height: 1.3; margin: 0; padding: 0; }

.reckoning { display: grid; gap: 0.25rem; grid-column: 1 / -1; }
.option { align-items: center; display: grid; gap: 0.5rem; grid-template-columns: 8.4rem 1fr 2.8rem; }
.option i { background: var(--rule); border-radius: 3px; height: 0.8rem; }
.option b { font-weight: inherit; text-align: right; }
.option em { color: var(--faded-ink); }
.chosen { font-weight: 700; }
.chosen i { background: #3d7a3a; }
.chosen span::after { color: #3d7a3a; content: " ✓"; }
