.thing {
  stroke-linecap: round;
  stroke-linejoin: round;
  filter: saturate(0.3) brightness(0.55);
  transition: filter 0.5s;
}
.thing.lit { filter: none; }

.shadow { fill: #0007; translate: 1px 1.4px; }
.body { fill: #80592f; stroke: #b08650; stroke-width: 0.7; }

.flavor-0 { --jam: #9c2339; --glass: #5c2734; }
.flavor-1 { --jam: #c27418; --glass: #6e4a22; }
.flavor-2 { --jam: #5b3691; --glass: #3b3059; }
.jar .body { fill: var(--glass); stroke: #a5c2c4; }
.jam { fill: var(--jam); }
.glint { fill: none; stroke: #fff9; stroke-width: 0.6; }
.knurl { fill: #6d5626; stroke: #97793a; stroke-width: 0.7; stroke-dasharray: 0.1 1; }
.lid { fill: #b3934c; }
.paper { fill: #cfc2a2; stroke: #7f6630; stroke-width: 0.35; }
.stalk { fill: none; stroke: #4d6631; stroke-width: 0.4; }

.boards { fill: #5f4023; stroke: #2b1b0e; stroke-width: 0.5; }
.seam { fill: none; stroke: #2b1b0e; stroke-width: 0.4; }
.brace { fill: #8a6134; stroke: #2b1b0e; stroke-width: 0.4; }
.nails { stroke: #2e2a28; stroke-width: 0.8; }

.barrel .body { fill: #6f4426; }
.staves { fill: none; stroke: #2b1b0e; stroke-width: 2.8; stroke-dasharray: 0.35 3.158; stroke-linecap: butt; }
.hoop { fill: none; stroke: #6f757d; stroke-width: 1.2; }

.slat polyline { fill: none; stroke-width: 2; }
.slat .shadow { stroke: #0007; }
.slat .body { stroke: #8d7a61; }
.slat .grain { stroke: #54452f; stroke-width: 0.3; stroke-dasharray: 6 2 3 1.5; }
