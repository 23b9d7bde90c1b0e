path, circle, ellipse {
  stroke: var(--ink);
  stroke-width: 1.6;
  stroke-linecap: round;
  stroke-linejoin: round;
}

.postie { --coat: #3567b8; --skin: #c98a5e; }
.neighbor { --coat: #a567b5; --skin: #f8d3b8; }
.impresario { --coat: #1f7a5c; --skin: #efb58f; }

.coat { fill: var(--coat); }
.trousers { fill: color-mix(in srgb, var(--coat), var(--ink) 55%); }
.skin { fill: var(--skin); }
.black { fill: #33222f; }
.white { fill: white; stroke-width: 1.2; }
.silver { fill: #dcdce6; }
.gold { fill: var(--gold); }
.red { fill: var(--red); }
.parcel { fill: #cf9a5c; }
.string { fill: none; }
.pupils { stroke-width: 4; }
.buttons { stroke: var(--gold); stroke-width: 5; }
