.ribbon text { fill: #26201b; font-size: 13.5px; font-weight: 600 }
.pin { stroke: white; stroke-width: 1.6; stroke-linejoin: round; stroke-linecap: round }
.return { fill: none; stroke: #dcc7a8; stroke-width: 1.8; stroke-linecap: round }
.row-depth { fill: #fff3df; font-size: 15px; font-weight: 600; text-anchor: middle }
.depth-tag rect { fill: #17130f; stroke: #f0d9a6 }
.loss-tag path { stroke: white }
.depth-tag text, .loss-tag text { fill: white; font-size: 14.5px; font-weight: 700; text-anchor: middle }
