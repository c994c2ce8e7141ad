aside {
  margin: 0 16px 10px;
  padding: 8px 12px;
  border-radius: 6px;
  font: 1rem/1.3 var(--font-serif);
}

.question {
  display: flex;
  align-items: center;
  justify-content: space-between;
  gap: 12px;
  border: 1.5px dashed var(--copper);
}

.question button { flex: none; font: 700 0.85rem var(--font-sans); }

.insight { border: 1.5px solid #a9c6a6; background: #e9f3e2; animation: settle 0.4s; }
.insight .eyebrow { color: var(--moss); }

@keyframes settle { from { opacity: 0; translate: 0 8px; } }

.guess { display: grid; justify-items: start; gap: 6px; margin: 2px 0 4px; }
.guess p { color: var(--rust); font-size: 0.85rem; }

@media (max-width: 599px) {
  aside { margin: 0 8px 8px; font-size: 0.88rem; }
}
