.envelope {
  --preview-width: 40rem;
  border: 10px solid;
  border-image: repeating-linear-gradient(-45deg, var(--rust) 0 14px, var(--paper) 0 28px, var(--water) 0 42px, var(--paper) 0 56px) 10;
  border-radius: 0;
}

.page { padding: 20px; background: var(--paper); box-shadow: 0 1px 5px #0003; }
