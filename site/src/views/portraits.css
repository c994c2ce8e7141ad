.portrait {
  flex: none;
  width: 52px;
  height: 52px;
  border: 2px solid var(--ink);
  border-radius: 50%;
}

.bust { stroke: var(--ink); stroke-width: 2; stroke-linecap: round; stroke-linejoin: round; }
