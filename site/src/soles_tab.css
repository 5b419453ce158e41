.grades { display: grid; gap: 0.3rem; grid-template-columns: 8.8rem repeat(3, minmax(0, 1fr)); line-height: 1.2; }
small { color: var(--faded-ink); display: block; font-size: 0.72rem; }
.gait { text-align: center; }
.gait small { font-size: 0.64rem; }
.grade { border-left: 5px solid var(--sole); border-radius: 3px; padding-left: 0.45rem; }
.needs { font-style: italic; }

.grades button { font-size: 0.74rem; font-weight: 400; height: auto; padding: 0; white-space: normal; }
.grades button[aria-pressed="true"] {
  background: color-mix(in srgb, var(--sole) 28%, white);
  border: 2px solid var(--sole);
  color: var(--ink);
  font-weight: 700;
}
