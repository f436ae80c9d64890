.jungle { position: absolute; inset: 0; width: 100%; height: 100%; background: #ffe3a3 }
.jungle, .jungle * { transition: fill 1.2s, background-color 1.2s }
.halo { fill: #ffecb8 }
.sun { fill: #fff7d9 }
.mountains { fill: #b9d6a3 }
.canopy { fill: #7dbb82 }
.ground { fill: #4c9c63 }
.vine { fill: none; stroke: #2c7a52; stroke-width: 6 }
.leaf { fill: #1b6547 }
.leaf.pale { fill: #2c8357 }
.vein { fill: none; stroke: #ffffff26; stroke-width: 2.5; stroke-linecap: round }
.firefly { display: none; fill: #fff3a0; filter: drop-shadow(0 0 5px #ffe95c) }

.night { background: #38407f }
.night .halo { fill: #4a5497 }
.night .sun { fill: #e7e6ff }
.night .mountains { fill: #33507c }
.night .canopy { fill: #265a68 }
.night .ground { fill: #24705f }
.night .leaf { fill: #123f3d }
.night .leaf.pale { fill: #1a5249 }
.night .firefly { display: inline; animation: glow 2560ms ease-in-out infinite }

@keyframes glow { 50% { opacity: 0.1; transform: translateY(-10px) } }

@media (prefers-reduced-motion: reduce) {
  .night .firefly { animation: none }
}
