.town { grid-area: town; overflow: hidden; padding: 0; position: relative; }
.map { display: block; user-select: none; width: 100%; }

/* The walkers have a layer of their own, so that the scenery isn't painted again at every step. */
.walkers { left: 0; position: absolute; top: 0; will-change: transform; }

.season-spring { --sky: #d5ebf2; --hills: #aed0a0; --grass: #c5dda4; --leaves: #86b56f; --other-leaves: #9cc47c; --blossom: #fde3ea; }
.season-summer { --sky: #bfe3f5; --hills: #98c083; --grass: #b8d288; --leaves: #5e9859; --other-leaves: #76a95e; }
.season-autumn { --sky: #f5e3c8; --hills: #c7ba82; --grass: #dbd096; --leaves: #d48a48; --other-leaves: #ddb04f; }
.season-winter { --sky: #d5dde8; --hills: #e6edf2; --grass: #f7fafc; --leaves: #c9d8dc; --other-leaves: #a9c0bd; --snow: #fff; --water: #d9ebf3; --pane: #ffe08f; }

#nicks-price { fill: #2f6874; font-size: 13px; font-weight: 700; text-anchor: middle; }
#banner path { fill: var(--brass); stroke: var(--ink); stroke-linejoin: round; }
#banner text { fill: var(--ink); font-size: 13px; font-weight: 700; text-anchor: middle; }

/* A box lights up under the pointer. Only the ground's catches it, so a figure's hides nobody. */
.figure, .ground { cursor: pointer; }
.box { fill: none; pointer-events: none; }
.ground .box { pointer-events: fill; }
.ground:hover .box, .figure:hover .box { fill: #fffb; }

.skin-0 { --skin: #f3cba8; --hair: #8c4f24; }
.skin-1 { --skin: #8d5a3b; --hair: #231612; }
.skin-2 { --skin: #e6b48a; --hair: #8d8782; }
.skin-3 { --skin: #bf875c; --hair: #3a2218; }
.head { fill: var(--skin); }
.hair { fill: var(--hair); }
.coat { fill: var(--sole); stroke: #3a221890; stroke-width: 0.8; }
.puddle { fill: var(--rain); opacity: 0.55; }
.umbrella { fill: #ffd23e; stroke: #6b4a12; stroke-linejoin: round; }
.tread { stroke: #3a221830; stroke-width: 2.6; }
.tread.left { stroke: #3d7a3a; }

.legs { stroke: var(--ink); stroke-linecap: round; stroke-width: 2.4; }

.legend { display: flex; flex-wrap: wrap; font-size: 0.78rem; gap: 0.1rem 0.85rem; list-style: none; margin: 0; padding: 0.4rem 1rem; }
.legend li { align-items: center; display: flex; gap: 0.3rem; margin: 0; }
.legend i { background: var(--sole); border-radius: 50% 50% 2px 2px; height: 0.8rem; width: 0.7rem; }

.payment {
  animation: fade 1.6s ease-in forwards, rise 1.6s ease-out forwards;
  fill: #ffd23e;
  font-size: 19px;
  font-weight: 800;
  paint-order: stroke;
  pointer-events: none;
  stroke: var(--ink);
  stroke-linejoin: round;
  stroke-width: 4;
}

@keyframes fade { to { opacity: 0; } }
@keyframes rise { to { transform: translateY(-45px); } }

@media (prefers-reduced-motion: reduce) {
  .payment { animation-name: fade; }
}
