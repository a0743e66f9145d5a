.dinosaur { stroke-linecap: round; stroke-linejoin: round }
.shadow { opacity: 0.2 }
.foot { fill: var(--glow); stroke: #22170f; stroke-width: 2 }

.skeleton { fill: none; stroke: var(--bone); stroke-width: 2.4 }
.solid { fill: var(--bone); stroke: #4a3b2c; stroke-width: 1 }
.sockets { stroke: #33271d }

.hide { fill: #4d9a58; stroke: #15301f; stroke-width: 1.5 }
.back { fill: #2c6b45 }
.stripe { fill: #f3e2a4 }
.shin { stroke: #b79c5c; stroke-width: 9 }
.thigh { stroke: #3a7f4c; stroke-width: 21 }
.arm { stroke: #3a7f4c; stroke-width: 11 }
.feather, .crest { fill: #e4532f; stroke: #6d1c14; stroke-width: 1 }
.eyespot { fill: #17454b; stroke: #ffd77a; stroke-width: 2 }
.eye { fill: #120d08; stroke: #ffd77a; stroke-width: 1.4 }
