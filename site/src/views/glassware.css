.glass { display: block; width: 100%; }
.wall { fill: #fffefb; stroke: var(--muted-foreground); stroke-width: 1.2; stroke-linejoin: round; }
.liquid { transition: y 0.3s, height 0.3s; }
.cap { fill: var(--success-mark); }
text { fill: #2b1d0e; font: 700 12px var(--font-sans); text-anchor: middle; }
