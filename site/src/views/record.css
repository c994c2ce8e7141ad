.record { --invoice-margin: 0; }

article {
  display: grid;
  gap: 6px;
  padding: 16px 20px;
  border-top: 8px solid var(--copper);
  background: var(--paper);
  box-shadow: 0 2px 6px #0003;
}

time { color: var(--faint); font-size: 0.8rem; font-weight: 700; }
p { font: 1.05rem/1.4 var(--font-serif); }
