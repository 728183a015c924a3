.cel { fill: none; stroke-linecap: round; stroke-linejoin: round }
.detail { stroke-width: 1.1 }
.waiting { opacity: 0.3 }

.cel-painted { stroke: #26344f; stroke-width: 2.2 }
.cel-painted .sleeve { stroke-width: 2.2 }
.cel-painted .indigo { fill: #3f74b8 }
.cel-painted .white { fill: #fff }
.cel-painted .gold { fill: #f2c14e }
.cel-painted .jade { fill: #58b09c }
.cel-painted .skin { fill: #f8d9b8 }

.cel-pencil { stroke: var(--red); stroke-width: 3.2; fill: #ff8a7526 }
.cel-pencil .detail { fill: none }

.cel-onion { stroke: var(--red); stroke-width: 1.2; opacity: 0.33 }
.cel-onion .detail { display: none }
