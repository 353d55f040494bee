.ruler { fill: #f0dfc6; font-size: 13px; text-anchor: middle }
.channel { fill: #22170f; stroke: #4d3420; stroke-width: 2 }
.chips { stroke: #a9500f; stroke-width: 1.2 }

.face, .halo { fill: none; stroke-linecap: square; stroke-linejoin: round }
.face { stroke: #fffffff0; stroke-width: 3.5 }
.face.natural { stroke: #2b2a22b0; stroke-width: 5 }
.face.stained { stroke: #8a3708; stroke-width: 5 }
.halo { stroke: #d9690fa0; stroke-width: 12 }
.halo.wide { stroke: #e08a2350; stroke-width: 22 }

.block rect { fill: #f0d9a6; stroke: #b8975c; stroke-width: 2 }
.block text { fill: #222; font: italic 700 19px var(--font-sans); text-anchor: middle }
