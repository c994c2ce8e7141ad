.bar { display: flex; flex-wrap: wrap; gap: 8px; padding: 10px 14px; }

.book {
  flex: 1 1 0;
  min-height: 0;
  margin: 0 14px 14px;
  overflow: auto;
  border: 1px solid var(--rule);
  background: var(--paper);
}

.link { text-align: left; white-space: normal; }

.invoice {
  display: grid;
  gap: 14px;
  margin: var(--invoice-margin, 2px 18px 16px);
  padding: 18px 20px;
  border-top: 3px dotted #c99;
  background: #fde9e4;
  box-shadow: 0 2px 6px #0003;
}

header { padding-bottom: 10px; border-bottom: 3px double var(--ink); text-align: center; }
h3 { font: 700 1.3rem/1.3 var(--font-serif); }
header p { font: italic 0.9rem var(--font-serif); }

dl {
  display: grid;
  grid-template-columns: auto 1fr;
  align-items: baseline;
  gap: 2px 14px;
  margin: 0;
}

dt { color: var(--faint); font-size: 0.72rem; font-weight: 700; text-transform: uppercase; }
dd, .remarks { margin: 0; color: #27357e; font: 0.9rem/1.5 var(--font-typed); }

.remarks { padding: 12px 0; border-block: 1px solid #c99; }
.sums dd { text-align: right; }

footer { display: flex; align-items: center; justify-content: space-between; gap: 12px; }

.rubber-stamp {
  padding: 2px 8px;
  border: 3px double;
  border-radius: 4px;
  color: var(--rust);
  font-weight: 700;
  letter-spacing: 0.06em;
  text-align: center;
  text-transform: uppercase;
  rotate: -7deg;
}
