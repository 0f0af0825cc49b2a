.portrait { position: relative; display: block; width: 100%; stroke-linecap: round; stroke-linejoin: round }

.family-0 { --dress: #6b4a63; --hair: #5a3a22; --skin: #f0c9a4 }
.family-1 { --dress: #4d5b48; --hair: #a85a2a; --skin: #edbd98 }
.family-2 { --dress: #3f5870; --hair: #2b2220; --skin: #d9a579 }
.family-3 { --dress: #96503a; --hair: #c99a45; --skin: #f4d2b2 }
.family-4 { --dress: #5c4d40; --hair: #2b2220; --skin: #b98257 }
.family-5 { --dress: #42706a; --hair: #8e3f20; --skin: #f4cfb0 }
.family-6 { --dress: #7d3b44; --hair: #3d2b20; --skin: #e6b690 }
.family-7 { --dress: #8a7434; --hair: #241c1a; --skin: #a9714a }
.old { --hair: #b9b4ac }

/* Dyes get brighter with each generation. */
.generation-0 { --clothes: var(--dress) }
.generation-1 { --clothes: color-mix(in oklab, var(--dress) 85%, white) }
.generation-2 { --clothes: color-mix(in oklab, var(--dress) 68%, white) }

.chair { fill: none; stroke: var(--oak); stroke-width: 5 }
.clothes { fill: var(--clothes) }
.apron { fill: #e9ddc4 }
.man .apron { fill: #c3ab85 }
.collar { fill: #fffaf0 }
.generation-0:not(.man) .collar { fill: color-mix(in oklab, var(--dress) 60%, white) }
.sleeves { fill: none; stroke: color-mix(in oklab, var(--clothes) 82%, black); stroke-width: 10 }
.skin { fill: var(--skin) }
.cheek { fill: #d9604c; opacity: 0.3 }
.hair { fill: var(--hair); transition: fill 3s }
.cap { fill: #fffaf0; stroke: #cbbb9a; stroke-width: 0.8 }
.man .cap { fill: #5d564c; stroke: #3d382f }
.eyes { stroke: var(--ink); stroke-width: 3 }
.features, .spectacles { fill: none; stroke: var(--ink); stroke-width: 1.2 }
.spectacles { stroke-width: 0.8 }
.swatch { fill: #a9a196; stroke: #6d665c; stroke-width: 0.8 }
.snore { fill: var(--faint-ink); font: italic 15px var(--font-heading); animation: appear 1.2s }

.head { transform-origin: 75px 54px; transition: rotate 0.8s }
.portrait:not(.busy) .head { rotate: 12deg }

.needle {
  stroke: #4a4a50;
  stroke-width: 1.6;
  transform-origin: 63px 80px;
  animation: click 0.22s ease-in-out infinite alternate var(--motion);
}
.needle.other { transform-origin: 87px 80px; animation-delay: -0.1s }

.arriving { animation: appear 0.9s }

@keyframes click { from { rotate: -9deg } to { rotate: 7deg } }
@keyframes appear { from { opacity: 0 } }
