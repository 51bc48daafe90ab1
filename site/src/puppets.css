svg { display: block; height: var(--puppet-height); aspect-ratio: 340 / 200; }
svg * { stroke-linecap: round; stroke-linejoin: round; }

.puppet, .spark, .heart { stroke: var(--ink); stroke-width: 2.5; }
.puppet { translate: -88px 0; }
.puppet, .brow, .pupil, .cheek, .gesture { transition: all 0.3s ease-out; }

.tall .wood { fill: #d9733d; }
.tall .shaded { fill: #ae4f29; }
.slim .wood { fill: #3d4670; }
.ivory, .eye { fill: #fffdf6; }
.silver { fill: #dfe5ee; stroke-width: 2; }
.cane { fill: #f0cd84; stroke-width: 2; }
.bow { fill: var(--clarinet); }
.mouth { fill: #ff8d9b; stroke-width: 2; }
.pupil { fill: var(--ink); stroke: none; translate: 3px 0; }
.cheek { fill: #ff8d9b; stroke: none; scale: 0; }
.line, .rod, .outline, .shine, .arm, .brow { fill: none; }
.outline { stroke-width: 7; }
.rod { stroke: #dfe5ee; }
.shine { stroke: #fff6; stroke-width: 3; }
.arm, .brow { stroke-width: 4.5; }
.slim .brow { stroke: #0d0a18; }
.brow, .cheek, .spark, .heart { transform-box: fill-box; transform-origin: center; }

.cross { rotate: 9deg; }
.swaying .cross { rotate: 14deg; }
.cross .brow { rotate: -26deg; translate: 0 5px; }
.cross .gesture { animation: scold 0.35s ease-in-out 6 alternate; rotate: -20deg; }

.calm { rotate: -2deg; translate: -74px 0; }
.swaying .calm { rotate: 4deg; }
.calm .gesture { rotate: 25deg; }

.patient { rotate: -10deg; }
.patient .cheek { scale: 1.45; }
.patient .pupil { translate: -2px -5px; }
.patient .brow { translate: 0 -4px; }
.patient .gesture { rotate: 70deg; }

.fond { rotate: 2deg; translate: -49px 0; }
.swaying .fond { rotate: 5deg; }
.fond .cheek { scale: 1; }
.fond .gesture { rotate: 38deg; }

.glum { rotate: -7deg; translate: -100px 6px; }
.glum .brow { rotate: 18deg; }
.glum .pupil { translate: -3px 4px; }
.glum .gesture { rotate: 75deg; }

.spark { fill: var(--clash); animation: pop 0.2s ease-out; }
.heart { fill: var(--sigh); animation: pop 0.4s ease-out; }

@keyframes scold { to { rotate: 5deg; } }
@keyframes pop { from { scale: 0; } 70% { scale: 1.2; } }
