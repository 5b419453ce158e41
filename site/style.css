@import "stet/look";

@palette { color: #963f22; gray: warm }

:root {
  --font-heading: "Iowan Old Style", "Palatino Linotype", Palatino, Georgia, serif;
  --font-size: 14px;
  --radius: 8px;

  --ink: #3a2218;
  --faded-ink: #755f50;
  --paper: #fffaf0;
  --parchment: #f0e4cd;
  --rule: #e0d0b3;
  --brass: #f2bd45;
  --loss: #b02a1e;
  --rain: #3f86c4;
  --nick: #5c9ba8;

  /* The look's buttons and fills are gray unless they're told otherwise. */
  --secondary: light-dark(#f6ead2, #2b211b);
  --muted: light-dark(#f6eddb, #2b211b);
}

body, .light { background: var(--parchment); color: var(--ink); }
h1, h2, h3 { font-family: var(--font-heading); margin: 0; }
h2 { font-size: 1.25rem; }
h3 { font-size: 1.08rem; }

/* A sole has the same color wherever it's drawn. */
.make-nicks { --sole: var(--nick); }
.make-glued { --sole: #e6c67c; }
.make-nailed { --sole: #df9f43; }
.make-stitched { --sole: #c96a28; }
.make-welted { --sole: #9a3a20; }
.make-heirloom { --sole: #531c2a; }

.panel {
  background: var(--paper);
  border: 1px solid var(--rule);
  border-radius: 12px;
  box-shadow: 0 1px 3px #3a221818;
  min-width: 0;
  padding: 0.8rem 1rem;
}

.desk {
  align-items: start;
  display: grid;
  gap: 0.8rem;
  grid-template: "town counter" auto "forecast counter" 1fr "records records" auto / minmax(0, 1fr) 25rem;
  margin: 0 auto;
  /* The drawings grow with the width, so this keeps both the town and the forecast in the window. */
  max-width: clamp(68rem, 150vh + 6rem, 104rem);
  padding: 0.8rem;
}

@media (max-width: 62rem) {
  .desk { grid-template: "town" "forecast" "counter" "records" / minmax(0, 1fr); padding: 0.5rem; reading-flow: grid-rows; }
}

.heading { align-items: baseline; display: flex; flex-wrap: wrap; gap: 0 0.8rem; justify-content: space-between; }
.heading > span, .hint { color: var(--faded-ink); font-size: 0.8rem; line-height: 1.35; margin: 0; }

dialog { background: var(--paper); color: var(--ink); }
dialog > h2 + p { margin-top: 0.4rem; }

/* A walker's name mustn't catch the pointer on its way to someone below. */
.desk:hover ~ .tip { pointer-events: none; }
