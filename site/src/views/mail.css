.no-mail {
  display: grid;
  justify-items: center;
  gap: 12px;
  max-width: 18rem;
  margin: auto;
  color: var(--faint);
  text-align: center;
}

.no-mail :global(svg) { width: 56px; height: 56px; }

.news {
  display: flex;
  flex-wrap: wrap;
  align-items: center;
  gap: 8px;
  padding: 8px 14px 10px;
  border-bottom: 1px solid var(--rule);
}

.thread { flex: 1 1 0; overflow: auto; }

.entry {
  margin: 12px 12px 0;
  padding: 14px 16px;
  border: 1px solid var(--rule);
  border-radius: 6px;
  background: var(--paper);
}

.entry:last-child { margin-bottom: 12px; }
.message { display: grid; gap: 8px; scroll-margin: 27px; }
.message > p { font: 1.02rem/1.38 var(--font-serif); }

header { display: flex; align-items: center; gap: 12px; }
.about { display: flex; flex: 1; flex-wrap: wrap; align-items: baseline; column-gap: 12px; }
.about .eyebrow { flex-basis: 100%; }
time { color: var(--faint); font-size: 0.8rem; }
h3 { flex-grow: 1; font: 700 1.15rem/1.3 var(--font-serif); }

blockquote {
  margin-top: 4px;
  padding: 0 0 0 10px;
  border-left: 3px solid var(--rule);
  color: var(--ink);
  font: 0.85rem/1.5 var(--font-typed);
}

.plan { color: var(--rust); font-size: 0.85rem; }
.plan.yes { color: var(--moss); }

.take-back { justify-self: start; }
.take-back-refusal { margin-top: 8px; color: var(--faint); font-size: 0.8rem; }

details { --paper-size: 0.8rem; }
summary { color: var(--faint); font-size: 0.8rem; }
