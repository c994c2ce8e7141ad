.paper {
  font: var(--paper-size, 0.9rem) / 1.55 var(--font-typed);
  white-space: pre-wrap;
  overflow-wrap: anywhere;
}

ins { background: none; color: var(--water); text-decoration: none; }
del { background: #fbe6df; color: var(--rust); text-decoration-thickness: 1.5px; }

#caret {
  margin: 0 -1px;
  scroll-margin: 2em;
  border-left: 2px solid var(--ink);
  animation: blink 1.1s steps(1) infinite;
}

@keyframes blink { 50% { border-color: transparent; } }
