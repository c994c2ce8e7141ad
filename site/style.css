@import "stet/look";

@palette { color: #a34f22; gray: warm }

/* Each view's own rules are in the sheet beside it. These are the ones that they share. */
:root {
  --ink: #26201b;
  --faint: #655a4c;
  --paper: #fffcf3;
  --chrome: #f1e8d4;
  --chrome-dark: #ddd0b4;
  --rule: #cdbf9f;
  --copper: #a34f22;
  --water: #1a5f9c;
  --rust: #b23527;
  --moss: #2f6b43;
  --highlighter: #ffe98c;
  --radius: 6px;
  --font-sans: Tahoma, "Segoe UI", "Liberation Sans", sans-serif;
  --font-serif: "Iowan Old Style", Charter, Georgia, "Liberation Serif", serif;
  --font-typed: "Courier Prime", Menlo, Consolas, "Liberation Mono", monospace;
}

button:not(.plain, .link, [role="tab"], table *, .toast *, :where(#notices *)) {
  border: 1.5px solid var(--ink);
  box-shadow: 0 2px 0 var(--ink);
  font-weight: 700;
}

p, h1, h2, h3, blockquote { margin: 0; }

button:not(.plain, .link, .primary, .danger, [role="tab"], table *, .toast *, :where(#notices *), :hover) {
  background: var(--paper);
}

mark { background: var(--highlighter); color: inherit; padding: 0; border-radius: 0; }

.eyebrow {
  color: var(--faint);
  font: 700 0.72rem/1.4 var(--font-sans);
  letter-spacing: 0.08em;
  text-transform: uppercase;
}

@media (prefers-reduced-motion: reduce) {
  *, ::before, ::after { animation: none !important; transition: none !important; }
}
