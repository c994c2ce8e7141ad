.visit { display: flex; flex-wrap: wrap; align-items: center; gap: 4px 10px; margin: 6px 0 2px; }

.visit button {
  max-width: 100%;
  height: auto;
  font-family: var(--font-sans);
  text-align: left;
  white-space: normal;
}

.visit-refusal { color: var(--faint); font: 0.8rem/1.4 var(--font-sans); }

.doorstep {
  display: grid;
  gap: 14px;
  width: min(34rem, 100vw - 16px);
  max-width: none;
  padding: clamp(12px, 3vw, 24px);
  border: 2px solid var(--ink);
  background: var(--chrome);
  color: var(--ink);
  font-family: var(--font-sans);
}

.doorstep > :global(*) { margin: 0; }
h2 { font: 700 1.35rem/1.25 var(--font-serif); }
footer { display: flex; justify-content: end; gap: 10px; padding: 0; background: none; }
