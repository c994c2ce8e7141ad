.computer {
  position: relative;
  isolation: isolate;
  display: grid;
  grid-template: "bar bar" auto "dock desk" minmax(0, 1fr) / 88px minmax(0, 1fr);
  height: 100dvh;
  min-height: 560px;
  overflow: clip;
  color: var(--ink);
}

header {
  display: flex;
  grid-area: bar;
  align-items: center;
  gap: 24px;
  padding: 6px 16px;
  border-bottom: 2px solid var(--ink);
  background: var(--chrome);
  font-size: 0.85rem;
  white-space: nowrap;
}

h1 {
  display: flex;
  flex: 1;
  align-items: center;
  gap: 8px;
  font: 700 1.05rem/1.3 var(--font-serif);
  letter-spacing: 0;
}

.visits-left { font-weight: 700; }

main {
  position: relative;
  grid-area: desk;
  max-width: 1500px;
  max-height: 860px;
  margin: 14px 18px 18px 2px;
}

@media (max-width: 899px) {
  .computer { grid-template: "bar" auto "desk" minmax(0, 1fr) "dock" auto / minmax(0, 1fr); }
  header { flex-wrap: wrap; justify-content: space-between; gap: 0 16px; }
  h1 { flex-basis: 100%; }
  .explained { display: none; }
  main { max-height: none; margin: 6px; }
}
