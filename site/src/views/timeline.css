.timeline { margin: 0 18px 8px; }
.pipe { position: relative; height: 46px; }
svg { overflow: visible; max-width: none; }
.pipe > svg { width: 100%; height: 100%; }

/* The slider overhangs by half of its thumb, so that the thumb's center follows the valve. */
input {
  position: absolute;
  left: -20px;
  width: calc(100% + 40px);
  max-width: none;
  height: 100%;
  margin: 0;
  padding: 0;
  appearance: none;
  opacity: 0;
  cursor: ew-resize;
}

input::-webkit-slider-thumb { width: 40px; height: 46px; appearance: none; }
input::-moz-range-thumb { width: 40px; height: 46px; border: 0; }
input:focus-visible + svg .outline { stroke: var(--water); stroke-width: 13; }

.copper { fill: #c9793f; stroke: var(--ink); stroke-width: 2; }
.coupling, .nut { fill: #e3b65c; stroke: var(--ink); stroke-width: 2; }
.edit { stroke: #26201b66; }
.typing { fill: #3b94dc; }
.erasing { fill: #a92a1e; }
.unwritten { fill: var(--chrome); opacity: 0.68; }

.outline { fill: var(--chrome); stroke: var(--ink); stroke-width: 9; }
.rim { fill: none; stroke: #de4431; stroke-width: 5.5; }
.valve path { stroke: #b92f20; stroke-width: 4; }

.sittings { display: flex; }

.sittings button {
  display: flex;
  align-items: center;
  justify-content: center;
  gap: 4px;
  min-width: 0;
  padding: 3px 0;
  border-radius: 4px;
  color: var(--faint);
  font-size: 0.75rem;
  line-height: 1.2;
  text-align: center;
  white-space: nowrap;
}

.sittings button:hover { text-decoration: underline; }

.sittings [aria-pressed="true"] {
  background: var(--chrome-dark);
  color: var(--ink);
  font-weight: 700;
}

.unexplained::after {
  content: "";
  flex: none;
  width: 7px;
  height: 7px;
  border-radius: 50%;
  background: var(--copper);
}

.transport { display: flex; gap: 5px; }
.play { width: 5.6rem; }

/* A short sitting has no room for its date on a phone, so there they share the width evenly. */
@media (max-width: 599px) {
  .sittings button { flex: 1 1 0; padding: 8px 0; }
}
