nav {
  display: flex;
  flex-direction: column;
  grid-area: dock;
  gap: 4px;
  padding: 12px 6px;
  overflow: auto;
}

button {
  position: relative;
  display: grid;
  flex: none;
  justify-items: center;
  gap: 4px;
  padding: 6px 0;
  border-radius: 8px;
  color: #fff8ea;
  font-size: 0.75rem;
  font-weight: 700;
  text-shadow: 0 1px 2px #06171a, 0 0 6px #06171a;
}

button:hover, .running { background: #06171a40; }

.tile {
  display: grid;
  place-items: center;
  width: 44px;
  height: 44px;
  border: 2px solid var(--ink);
  border-radius: 10px;
  box-shadow: 2px 3px 0 #06171a66;
  color: var(--ink);
}

.tile :global(svg) { width: 24px; height: 24px; }
.tile-drafts { background: #fffcf3; }
.tile-calendar { background: #f3b9a4; }
.tile-invoices { background: #fde9e4; }
.tile-mail { background: #bfe0ea; }
.tile-neighbors { background: #cfdcb0; }
.tile-memorial { background: #dccdea; }
.tile-note { background: #fcefb4; }

@media (max-width: 899px) {
  nav { flex-direction: row; gap: 0; padding: 4px 2px; background: #0f2a2f; }
  button { flex: 1; font-size: 0.62rem; }
  .tile { width: 36px; height: 36px; }
}
