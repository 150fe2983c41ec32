.rock { fill: light-dark(#a5bdd3, #364670); }
.snow { fill: light-dark(#fff, #aab6dc); }
.shade { fill: #24406b24; }
.cloud { fill: light-dark(#ffffffd9, #ffffff1a); }
.fir { fill: light-dark(#3c7658, #15322f); }
.plaster { fill: light-dark(#fffaee, #a9a7b3); }
.timber { fill: light-dark(#96602f, #50392c); }
.tiles { fill: light-dark(#b4483a, #5f2f33); }
.window { fill: light-dark(#54738c, #ffd774); }
.bell { fill: #e0a51f; }
.eaves, .flowers, .legs { fill: none; stroke-linecap: round; stroke-linejoin: round; }
.eaves { stroke: light-dark(#5b3a21, #2a201d); stroke-width: 10; }
.flowers { stroke: var(--tram-red); stroke-width: 6; }
.legs { stroke: light-dark(#f1e8d4, #93919e); stroke-width: 5; }
