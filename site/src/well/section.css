.well-design { display: grid; grid-template-columns: minmax(0, 1fr); gap: 0.75rem }
h2 { margin: 0; font-size: 1rem }
