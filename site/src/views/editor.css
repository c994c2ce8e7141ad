.files {
  flex: none;
  flex-wrap: wrap;
  gap: 2px;
  margin: 0;
  padding: 6px 10px 0;
  border: 0;
  box-shadow: inset 0 -1px var(--rule);
}

.files :global([role="tab"]) {
  gap: 4px;
  height: auto;
  min-height: 0;
  margin: 0;
  padding: 6px 11px;
  border: 1px solid transparent;
  border-bottom: 0;
  border-radius: 6px 6px 0 0;
  box-shadow: none;
  color: var(--faint);
  font: 0.85rem/1.3 var(--font-typed);
}

.files :global([aria-selected="true"]) {
  border-color: var(--rule);
  background: var(--paper);
  color: var(--ink);
  font-weight: 700;
}

.editor {
  display: flex;
  flex: 1;
  flex-direction: column;
  min-height: 0;
  margin: 0;
  padding: 0;
  background: var(--paper);
}

/* All that changes size as a draft is wound scrolls in here, so the controls never move. */
.reading { display: flex; flex: 1 1 0; flex-direction: column; overflow: auto; }

.heading {
  display: flex;
  flex-wrap: wrap;
  justify-content: space-between;
  gap: 2px 12px;
  padding: 12px 28px 4px;
}

.key { display: flex; gap: 12px; font: 0.72rem/1.4 var(--font-typed); }
.key ins { background: none; color: var(--water); text-decoration: none; }
.key del { background: #fbe6df; color: var(--rust); }

.sheet {
  --paper-size: clamp(0.9rem, 2.25vh, 1.2rem);
  flex: 1 1 0;
  min-height: 120px;
  padding: 8px 28px 12px;
  overflow: auto;
}

footer { padding: 4px 16px 12px; border-top: 2px solid var(--ink); background: var(--chrome); }

.buttons {
  display: flex;
  flex-wrap: wrap;
  align-items: center;
  justify-content: space-between;
  gap: 8px;
}

@media (max-width: 599px) {
  .files { padding-inline: 4px; }

  /* All six names fit one row in a narrower face, if the ticks go above them. */
  .files :global([role="tab"]) {
    position: relative;
    padding: 12px 4px 5px;
    font-family: var(--font-sans);
    font-size: 0.72rem;
  }

  .files :global(svg) { position: absolute; top: 1px; left: 50%; translate: -50%; }
  .heading, .sheet { padding-inline: 14px; }
  .sheet { --paper-size: 0.88rem; min-height: 96px; }
  footer { padding-inline: 8px; }
  .buttons { justify-content: center; }
}
