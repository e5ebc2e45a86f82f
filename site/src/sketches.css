.batter {
  fill: none;
  stroke: #ffab3d;
  stroke-width: 1.5px;
  stroke-linejoin: round;
  vector-effect: non-scaling-stroke;
}
