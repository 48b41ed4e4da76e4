.target { display: grid; grid-template-columns: minmax(0, 1fr) minmax(0, 2fr); gap: .3rem .75rem }
.target > label { margin: 0 }
.target > small { grid-column: span 2 }
