.clock {
  flex: none;
  display: flex;
  flex-wrap: wrap;
  justify-content: center;
  align-items: baseline;
  column-gap: 0.4em;
  margin: 0;
  font-size: clamp(0.7rem, 12.5cqi, 1rem);
  font-variant-numeric: tabular-nums;
  line-height: 1.3;
  white-space: nowrap;
}

.best { color: var(--faint); font-size: 0.8em }

button {
  flex: none;
  min-height: 1.5rem;
  padding: 0;
  color: var(--faint);
  font-size: clamp(0.7rem, 2vmin, 0.82rem);
  pointer-events: auto;
}

button:hover { border-color: var(--faint) }
button[aria-pressed="true"] { background: #46697a; color: #fff }
