.caption {
  display: grid;
  flex: none;
  place-content: center;
  gap: 8px;
  min-height: 176px;
  padding: 14px 24px 6px;
  border-top: 2px solid var(--ink);
  background: var(--paper);
  text-align: center;
}

h3 { color: var(--copper); font: 700 1.35rem/1.2 var(--font-serif); }
.words { max-width: 50rem; font: 1.22rem/1.4 var(--font-serif); }
.skipping { color: var(--faint); font-size: 0.85rem; }

footer {
  display: flex;
  flex-wrap: wrap;
  justify-content: center;
  gap: 10px;
  padding: 8px 12px 18px;
  background: var(--paper);
}

footer button { min-width: 6rem; }

@media (max-width: 899px) {
  .caption { flex: 1 0 auto; }
  .words { font-size: 1.1rem; }
}
