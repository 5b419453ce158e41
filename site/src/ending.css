.ending { width: 35rem; }
h2 { font-size: 2rem; outline: none; }
text { fill: var(--faded-ink); font-size: 12px; }
.area { fill: #f2bd4560; }
.line { fill: none; stroke: #9a3a20; stroke-linejoin: round; stroke-width: 2; }
dl { display: flex; flex-wrap: wrap; gap: 0.5rem 1.5rem; justify-content: space-between; }
dt { color: var(--faded-ink); font-size: 0.8rem; }
dd { font-family: var(--font-heading); font-size: 1.6rem; font-weight: 700; margin: 0; }
