.picture {
  display: block;
  width: var(--picture-size, 100%);
  height: var(--picture-size, 100%);
  min-height: 0;
  flex: none;
  fill: currentColor;
  stroke: var(--ink);
  stroke-width: 3;
  stroke-linecap: round;
  stroke-linejoin: round;
}

.line { fill: none }
.shine { fill: none; stroke: var(--paper); stroke-width: 4 }
.paper { fill: var(--paper) }
.leaf { fill: #84bd7f }
.sun { fill: #f3d164 }
.biscuit { fill: #e8c48c }
.dark { fill: #7d543a }
.metal { fill: #d3d7da }

/* She can still tell what it is. */
.crossed-out > :not(.cross) { opacity: 0.5 }
.cross { stroke-width: 8 }
