.envelope {
  display: grid;
  gap: 14px;
  width: min(40rem, 100vw - 16px);
  max-width: none;
  padding: clamp(12px, 3vw, 24px);
  border: 10px solid;
  border-image: repeating-linear-gradient(-45deg, var(--rust) 0 14px, var(--paper) 0 28px, var(--water) 0 42px, var(--paper) 0 56px) 10;
  border-radius: 0;
  background: var(--chrome);
  color: var(--ink);
}

.envelope > * { margin: 0; }
h2 { font: 700 1.35rem/1.25 var(--font-serif); }
.page { padding: 20px; background: var(--paper); box-shadow: 0 1px 5px #0003; }
footer { display: flex; justify-content: end; gap: 10px; padding: 0; background: none; }
