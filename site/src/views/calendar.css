header {
  display: flex;
  align-items: center;
  justify-content: space-between;
  padding: 10px 14px 8px;
}

h3 { font: 700 1.3rem/1.2 var(--font-serif); }

.month-grid {
  display: grid;
  grid-template-columns: repeat(7, minmax(0, 1fr));
  gap: 3px;
  padding: 0 14px 12px;
}

.month-grid > span { padding-left: 5px; }

.square {
  display: flex;
  align-items: center;
  gap: 2px;
  justify-content: start;
  height: 27px;
  padding: 0 2px 0 5px;
  border: 1px solid var(--rule);
  border-radius: 4px;
  background: var(--paper);
  font-size: 0.8rem;
  font-weight: 700;
}

.square:disabled {
  border-color: transparent;
  background: none;
  color: var(--faint);
  font-weight: 400;
  opacity: 1;
}

.square :global(svg) { flex: 0 1 auto; width: 13px; min-width: 0; height: 13px; }
.ringed { box-shadow: 0 0 0 2px var(--water); }

.happened { color: var(--copper); }
.wrote { color: var(--water); }

.agenda {
  flex: 1 1 0;
  min-height: 140px;
  overflow: auto;
  border-top: 1px solid var(--rule);
  background: var(--paper);
}

.day { display: grid; gap: 5px; padding: 10px 16px; border-bottom: 1px solid var(--chrome-dark); }
.chosen { background: #e9f1f5; }

.entry {
  display: grid;
  grid-template-columns: 24px 1fr;
  align-items: center;
  justify-items: start;
  row-gap: 3px;
  font-size: 0.88rem;
}

.entry > :global(:not(:first-child)) { grid-column: 2; }
.entry p { font: 1rem/1.35 var(--font-serif); }
