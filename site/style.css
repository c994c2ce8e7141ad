@import "stet/look";

@palette { color: #a34f22; gray: warm }

/* Each view's own rules are in the sheet beside it. These are the ones that they share. */
:root {
  --ink: #26201b;
  --faint: #655a4c;
  --paper: #fffcf3;
  --chrome: #f1e8d4;
  --chrome-dark: #ddd0b4;
  --rule: #cdbf9f;
  --copper: #a34f22;
  --water: #1a5f9c;
  --rust: #b23527;
  --moss: #2f6b43;
  --highlighter: #ffe98c;
  --radius: 6px;
  --font-sans: Tahoma, "Segoe UI", "Liberation Sans", sans-serif;
  --font-serif: "Iowan Old Style", Charter, Georgia, "Liberation Serif", serif;
  --font-typed: "Courier Prime", Menlo, Consolas, "Liberation Mono", monospace;
}

/* An ordinary button gets an inked edge. The rest aren't meant to look like buttons (plain ones,
   links, tabs and a table's controls), or are in a toast or one of Stet's notices, which have colors
   of their own. `:where` keeps that id from outweighing the views' rules. */
button:not(.plain, .link, [role="tab"], table *, .toast *, :where(#notices *)) {
  border: 1.5px solid var(--ink);
  box-shadow: 0 2px 0 var(--ink);
  font-weight: 700;

  /* It's the color of paper, unless Stet's look has a color for its kind, or for hovering. */
  &:where(:not(.primary, .danger, :hover)) { background: var(--paper); }
}

p, h1, h2, h3, blockquote { margin: 0; }

mark { background: var(--highlighter); color: inherit; padding: 0; border-radius: 0; }

.eyebrow {
  color: var(--faint);
  font: 700 0.72rem/1.4 var(--font-sans);
  letter-spacing: 0.08em;
  text-transform: uppercase;
}

/* The dialogs that show a letter before it's sent, and a record before a visit. */
.preview {
  display: grid;
  gap: 14px;
  width: min(var(--preview-width), 100vw - 16px);
  max-width: none;
  padding: clamp(12px, 3vw, 24px);
  background: var(--chrome);
  color: var(--ink);
}

.preview > * { margin: 0; }
.preview h2 { font: 700 1.35rem/1.25 var(--font-serif); }
.preview > footer { display: flex; justify-content: end; gap: 10px; padding: 0; background: none; }

/* A phone that's held sideways. Several views change together, so all of their rules are here. */
@media (600px <= width <= 899px) and (height < 560px) {
  /* Following the caret would scroll a page that's taller than the screen, controls and all. */
  .computer:has(.window-drafts.front) { min-height: 0; }
  .computer h1 { flex-basis: auto; }

  /* There's room for the controls only beside the draft. */
  .window-drafts .editor { flex-direction: row; }
  .editor :is(.heading, .sheet) { padding-inline: 14px; }
  .editor .sheet { min-height: 96px; }

  .editor > footer {
    width: 340px;
    padding: 4px 8px;
    overflow: auto;
    border-top: 0;
    border-left: 2px solid var(--ink);
  }

  /* That leaves them as narrow as on an upright phone. */
  .editor .buttons { justify-content: center; }
  .editor .sittings button { flex: 1 1 0; padding: 8px 0; }
}

@media (prefers-reduced-motion: reduce) {
  *, ::before, ::after { animation: none !important; transition: none !important; }
}
