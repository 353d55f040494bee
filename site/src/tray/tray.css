/* A finger marks by moving along a row, and scrolls the page by moving up or down. */
#tray { display: block; width: 100%; border-radius: 0.6rem; cursor: crosshair; touch-action: pan-y pinch-zoom; user-select: none }
.aim { fill: #ffffff26; stroke: white; stroke-width: 2.5 }
.cursor { fill: #ffe14d; stroke: #17130f; stroke-width: 2.5; stroke-linejoin: round; paint-order: stroke }
.spotlight { fill: none; stroke: #6fe0ff; stroke-width: 5; filter: drop-shadow(0 0 7px #6fe0ff) }

/* Outlines come and go under a finger, and the tray wouldn't hear the end of a touch on one that had gone. */
.aim, .cursor, .spotlight { pointer-events: none }

@media (width < 48rem) {
  .enlarged { overflow-x: auto }
  .enlarged #tray { width: 54rem; touch-action: manipulation }
}
