.masthead {
  align-items: center;
  background: linear-gradient(#58301f, #47261a);
  box-shadow: 0 2px 6px #3a221850;
  color: #fdf1dc;
  display: flex;
  flex-wrap: wrap;
  gap: 0.4rem 1.5rem;
  justify-content: space-between;
  outline: 1.5px dashed #c99a6290;
  outline-offset: -6px;
  padding: 0.7rem 1.2rem;
  position: sticky;
  top: 0;
  z-index: 5;
}

h1 { align-items: center; display: flex; font-size: 1.5rem; gap: 0.5rem; }
h1 img { background: #fdf1dc; border-radius: 50%; box-sizing: content-box; padding: 6px; width: 22px; height: 22px; }

dl { display: flex; flex-wrap: wrap; gap: 0 1.3rem; margin: 0; }
dt { color: #dcbb92; font-size: 0.66rem; letter-spacing: 0.06em; text-transform: uppercase; white-space: nowrap; }
dd { font-size: 1.05rem; font-variant-numeric: tabular-nums; font-weight: 600; line-height: 1.2; margin: 0; white-space: nowrap; }
.date { min-width: 11.5rem; }
#till { color: var(--brass); min-width: 3.8rem; }
#till.owing { color: #ffa294; }

.clock { display: flex; gap: 0.4rem; }
button { background: #ffffff14; border-color: #ffffff30; color: inherit; }
button:hover:enabled { background: #ffffff30; }
button:focus-visible { outline-color: var(--brass); }
button.go, button.go:hover:enabled { background: var(--brass); color: var(--ink); font-weight: 700; }
.go { width: 5.6rem; }

.speeds { display: flex; }
.speeds button { border-radius: 0; font-size: 1.15rem; padding: 0; width: 2.2rem; }
.speeds button:first-child { border-radius: 8px 0 0 8px; }
.speeds button:last-child { border-radius: 0 8px 8px 0; }
.speeds button[aria-pressed="true"]:enabled { background: #fdf1dc; color: var(--ink); }

@media (max-width: 40rem) {
  /* The title scrolls away, and leaves the figures and the clock. */
  .masthead { justify-content: center; padding-inline: 0.8rem; top: -2.7rem; }
  dl { column-gap: 0.25rem; justify-content: space-between; width: 100%; }
  dt { font-size: 0.62rem; letter-spacing: 0; text-transform: none; }
  dd { font-size: 0.78rem; }
  .date { min-width: 8.4rem; }
  #till { min-width: 2.8rem; }
}

/* The buttons get narrower and stay as tall, and Next customer has whatever width is left. */
@media (max-width: 26rem) {
  .clock { gap: 0.25rem; width: 100%; }
  .go { font-size: 0.85rem; gap: 0.2rem; padding-inline: 0; width: 4.7rem; }
  .speeds button { width: clamp(1.7rem, 9.5vw, 2.2rem); }
  .next { flex: 1; font-size: 0.85rem; line-height: 1; padding-inline: 0; white-space: normal; }
}

/* The longest date doesn't fit beside the figures here, so every date has a line of its own. */
@media (width < 22.5rem) {
  .date { align-items: baseline; display: flex; gap: 0.4rem; width: 100%; }
}

/* In a window this short, a bar that stayed would leave no room to see the focus. */
@media (max-height: 15rem) {
  .masthead { position: static; }
}
