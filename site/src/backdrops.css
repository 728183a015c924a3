/* The scenery is pale, so that the eye stays on what moves. */
.backdrop { fill: none; stroke: #c4b99f; stroke-width: 1.5; stroke-linecap: round; stroke-linejoin: round }
.fine { stroke-width: 1 }
.sky { fill: #e6f0f1; stroke: none }
.sun { fill: #f7d9b8; stroke: none }
.cloud { fill: #fff; stroke: none }
.haze { fill: #d5e0e3; stroke: none }
.white { fill: #fffdf6 }
.slate { fill: #cbd6df }
.wood { fill: #ecdcbc }
.straw { fill: #eeecc9 }
.blush { fill: #f6d9c8 }

.figure { stroke: #26344f; stroke-width: 2.2 }
.skin { fill: #f8d9b8 }
.indigo { fill: #3f74b8 }
.hair { fill: #26344f }
.gold { fill: #f2c14e }
.lacquer { fill: #b98552 }
.hide { fill: #f7ebcd }
.fur { fill: #fff }
.pink { fill: #f4b9b2; stroke-width: 1.2 }
.studs { stroke-width: 4; stroke-dasharray: 0 13 }
