#links { position: absolute; inset: 0; width: 100%; cursor: pointer }
.open-tray { fill: #a9794e }
.pointed { stroke: currentColor; stroke-dasharray: 4 3 }
