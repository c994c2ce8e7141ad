svg { flex: 1 1 auto; width: 100%; min-height: 130px; }
text { fill: var(--ink); font: 700 17px var(--font-serif); text-anchor: middle; }

.inked { stroke: var(--ink); stroke-width: 2; stroke-linecap: round; stroke-linejoin: round; }
.beam { fill: #fffbe0; opacity: 0.4; }
.beam, .guest { transition: translate 0.7s ease-in-out, scale 0.7s ease-in-out; }
.speaking { scale: 1.25; }

@media (max-width: 899px) {
  svg { flex: none; }
}
