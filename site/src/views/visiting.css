.visit { display: flex; flex-wrap: wrap; align-items: center; gap: 4px 10px; margin: 6px 0 2px; }

.visit button {
  max-width: 100%;
  height: auto;
  font-family: var(--font-sans);
  text-align: left;
  white-space: normal;
}

.visit-refusal { color: var(--faint); font: 0.8rem/1.4 var(--font-sans); }

.doorstep { --preview-width: 34rem; border: 2px solid var(--ink); font-family: var(--font-sans); }
