.window {
  position: absolute;
  top: 0;
  right: 0;
  display: flex;
  flex-direction: column;
  width: calc(41% - 16px);
  height: 100%;
  overflow: hidden;
  border: 2px solid var(--ink);
  border-radius: 8px;
  outline: none;
  background: var(--chrome);
  box-shadow: 5px 6px 0 #06171a66;
}

header {
  display: flex;
  flex: none;
  align-items: center;
  padding-right: 6px;
  border-bottom: 2px solid var(--ink);
  background: var(--chrome-dark);
  color: var(--faint);
}

.front > header { background: var(--copper); color: #fff8ea; }

h2 {
  display: flex;
  flex: 1;
  align-items: center;
  gap: 12px;
  margin: 0;
  padding: 5px 10px;
  font: 700 0.85rem/1.4 var(--font-sans);
  letter-spacing: 0.04em;
  cursor: grab;
  touch-action: none;
  user-select: none;
}

h2::before, h2::after {
  content: "";
  flex: 1;
  height: 10px;
  background: repeating-linear-gradient(currentColor 0 1px, transparent 1px 3px);
  opacity: 0.35;
}

.control {
  display: grid;
  place-items: center;
  width: 24px;
  height: 24px;
  border-radius: 4px;
}

.control:hover { background: #0003; }

.contents {
  display: flex;
  flex: 1;
  flex-direction: column;
  min-height: 0;
  overflow: auto;
}

.aside { visibility: hidden; }

.window-drafts { left: 0; width: 59%; }
.window-memorial { right: 5%; width: 90%; }
.window-note { top: 18px; right: 2.5%; width: 35%; height: auto; max-height: calc(100% - 18px); }

@media (width > 899px) {
  .across { right: auto; left: 0; }
  .window-drafts.across { right: 0; left: auto; }
}

/* A small screen has room for just the front window. */
@media (max-width: 899px) {
  .window {
    inset: 0;
    width: auto;
    height: auto;
    max-height: none;
    translate: none !important;
    box-shadow: none;
  }

  .window:not(.front), .mover { display: none; }
  h2 { cursor: default; }
}
