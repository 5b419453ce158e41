.forecast { container-type: inline-size; grid-area: forecast; padding-block: 0.6rem; }
.scroller { margin-top: 0.3rem; overflow-x: auto; }
svg { display: block; min-width: 44rem; width: 100%; }
text { fill: var(--faded-ink); font-size: 11px; text-anchor: middle; }
.count { text-anchor: end; }
.year { fill: var(--ink); font-weight: 700; text-anchor: start; }
.gridline { stroke: #3a221818; }
.today { pointer-events: none; stroke: var(--ink); stroke-dasharray: 4 3; stroke-width: 1.5; }

.reach { fill: transparent; }
.pointed .reach { fill: #3a221814; }
.repairs { fill: #f3e4c6; stroke: #8f7043; }
.past .repairs { fill: #d9c29a; }
.slab { fill: var(--sole); }
.span { fill: #2c5f9e; pointer-events: none; stroke: var(--paper); stroke-width: 0.6; }

.overflow .reach { stroke: #c3a678; stroke-dasharray: 3 3; }
.sum { fill: var(--ink); font-size: 20px; font-weight: 700; }

/* Where the chart scrolls, its counts begin out of sight, so they're said under it too. */
#off-screen { display: none; }
@container (max-width: 43rem) { #off-screen { display: block; } }

.spell rect { fill: var(--tone); opacity: 0.1; }
.spell text { fill: var(--tone); font-size: 12px; font-weight: 700; }
.spell-boom { --tone: #33712f; }
.spell-drought { --tone: var(--loss); }

.key { display: flex; flex-wrap: wrap; gap: 0 0.9rem; }
.key i { background: var(--sole); border-radius: 1px 1px 5px 1px; display: inline-block; height: 0.4rem; margin-right: 0.3rem; width: 0.9rem; }
.key .trade { background: #f3e4c6; border: 1px solid #8f7043; border-radius: 1px; height: 0.7rem; width: 0.45rem; }
.key .boots { background: #2c5f9e; border-radius: 2px; height: 0.3rem; }

svg:focus-visible { outline-offset: -2px; }
.forecast:not(:has(svg:focus-visible)) .hint { visibility: hidden; }

#reading, #off-screen { font-size: 0.84rem; margin: 0.3rem 0 0; }
strong { color: var(--loss); }
