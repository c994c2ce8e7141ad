article {
  display: grid;
  flex: 1;
  align-content: start;
  gap: 12px;
  padding: 20px 24px;
  background: #fcefb4;
  font: 1rem/1.4 var(--font-serif);
}

.lead { font-size: 1.4rem; font-weight: 700; line-height: 1.2; }
ol { display: grid; gap: 6px; margin: 0; padding-left: 1.3em; }
li { margin: 0; }
li::marker { color: var(--copper); font-weight: 700; }
button { justify-self: start; font-family: var(--font-sans); }
.caution { font-style: italic; }

@media (max-height: 680px), (max-width: 599px) {
  article { gap: 8px; padding: 14px 16px; font-size: 0.92rem; }
  .lead { font-size: 1.15rem; }
}
