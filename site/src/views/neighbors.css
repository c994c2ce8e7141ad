/* The map gives way, down to a size that can still be read, so that all five gauges fit. */
figure {
  display: flex;
  flex: 0 1 335px;
  flex-direction: column;
  min-height: 180px;
  margin: 0;
  padding: 8px 14px 10px;
  border-bottom: 2px solid var(--ink);
  background: #1d484e;
  color: #fff8ea;
}

figure > svg { flex: 1 1 0; width: 100%; min-height: 0; }
figcaption { color: inherit; font-size: 0.78rem; text-align: center; }
text { fill: currentColor; font-size: 14px; font-weight: 700; text-anchor: middle; }

.casing { stroke: #c9793f; stroke-width: 14; }
.bore { stroke: #4d2a15; stroke-width: 7; }

.water {
  stroke: #6cc4ff;
  stroke-width: 7;
  stroke-dasharray: 13 3;
  animation: flow 0.9s linear infinite;
}

@keyframes flow { to { stroke-dashoffset: -16; } }

.frame { fill: #8aa3a3; stroke: var(--ink); stroke-width: 2; }
.lit { fill: #f6cf7a; }

ul { flex: 1 0 auto; margin: 0; padding: 0 16px; background: var(--paper); list-style: none; }

li {
  display: grid;
  grid-template-columns: minmax(0, 1fr) 5rem;
  align-items: center;
  column-gap: 12px;
  margin: 0;
  padding: 4px 0;
}

li + li { border-top: 1px solid var(--chrome-dark); }
li p { font: 1rem/1.3 var(--font-serif); }
li :is(.has-read, .has-seen) { color: var(--faint); font: 0.8rem/1.35 var(--font-sans); }

.visits { grid-column: 1 / -1; }

.fold {
  display: flex;
  align-items: center;
  gap: 4px;
  width: fit-content;
  min-height: 24px;
  color: var(--water);
  font-size: 0.8rem;
}

li .topic {
  display: -webkit-box;
  margin: 10px 0 -2px;
  overflow: hidden;
  font-size: 0.88rem;
  -webkit-box-orient: vertical;
  -webkit-line-clamp: 2;
}

.answer {
  display: grid;
  justify-items: center;
  color: var(--rust);
  font-size: 0.75rem;
  font-weight: 700;
}

.answer svg { width: 52px; fill: var(--ink); }
.yes { color: var(--moss); }

/* A phone scrolls in any case, and its map is small already. */
@media (max-width: 599px) {
  figure, figure > svg { flex: none; }
}
