/* The colors that follow the seasons are set in town_map.css. */
.sky, .hills, .grass, .leaves, .pond, .roof, .blossom { transition: fill 1.5s, stroke 1.5s; }
.sky { fill: var(--sky); }
.hills { fill: var(--hills); }
.grass { fill: var(--grass); }
.cloud { stroke: #fffc; stroke-linecap: round; stroke-width: 14; }
.trunk { stroke: #7b5a3e; stroke-width: 4; }
.shade-0 { fill: var(--leaves); }
.shade-1 { fill: var(--other-leaves); }
.blossom { stroke: var(--blossom, transparent); stroke-linecap: round; stroke-width: 4; }

.curb { stroke: #cdbb98; stroke-width: 30; }
.street { stroke: #f3e9d3; stroke-width: 26; }
.square { fill: #f3e9d3; stroke: #cdbb98; stroke-width: 2; }
.cobbles { stroke: #e4d6b8; stroke-dasharray: 5 14 2 23; stroke-linecap: round; stroke-width: 4; }
.pond { fill: var(--water, #9ccbe0); stroke: #ffffff90; stroke-width: 3; }
.basin { stroke: #bfb39d; stroke-width: 4; }
.ripple, .spray { fill: none; stroke: #fff; stroke-linecap: round; stroke-width: 1.6; }
.spray { stroke: #7db7d4; }

.paint-0 { --wall: #fbf0d9; --roof: #cd8b70; }
.paint-1 { --wall: #f3d5c4; --roof: #8f8796; }
.paint-2 { --wall: #e9e4d8; --roof: #85969e; }
.paint-3 { --wall: #f6e2ae; --roof: #ab8567; }
.wall { fill: var(--wall); stroke: #3a221830; }
.roof { fill: var(--snow, var(--roof)); stroke: var(--roof); stroke-linejoin: round; stroke-width: 2; }
.chimney { fill: #a8806a; }
.door { fill: #96755a; }
.pane { fill: var(--pane, #c4dde4); stroke: #fff; stroke-width: 1.5; }
.sails { fill: #fffaf0; stroke: #96755a; stroke-width: 1.5; }

text { font-family: var(--font-heading); font-weight: 700; text-anchor: middle; }
.name { fill: #6d5646; font-size: 12px; }

.yours { --wall: #b9622f; --roof: #5b3222; --pane: #ffe9ad; }
.yours .signboard, .yours .door { fill: var(--ink); }
.yours .sign { fill: var(--brass); font-size: 14px; letter-spacing: 1.5px; }
.boot { fill: #7c351c; }

.nicks { --wall: #dcebec; --pane: #fff; }
.nicks .signboard { fill: #2f6874; }
.nicks .sign { fill: #fff; font-family: var(--font-sans); font-size: 13px; font-style: italic; }
.awning { stroke: #fff; stroke-width: 12; }
.stripes { stroke: var(--nick); stroke-dasharray: 10; }
