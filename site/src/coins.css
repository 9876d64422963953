.coins {
  display: flex;
  flex-wrap: wrap;
  align-items: center;
  justify-content: center;
  gap: calc(var(--mm) * 3);
}

.coin {
  flex: none;
  width: calc(var(--width) * var(--mm));
  stroke: var(--ink);
  stroke-width: 3;
  stroke-linejoin: round;
}

.rim { stroke-width: 2; stroke-opacity: 0.35 }
text { fill: var(--ink); stroke: none; font-weight: 700; text-anchor: middle }
