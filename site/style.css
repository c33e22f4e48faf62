@import "stet/look";

@palette { color: #f2c55c; gray: cool }

:root {
  --font-heading: "Iowan Old Style", "Palatino Linotype", Palatino, Georgia, serif;
}

main {
  position: relative;
  height: 100dvh;
  overflow: hidden;
  background: #07222f;
  color: #f3efe4;
}

#bay {
  position: absolute;
  width: 100%;
  height: 100%;
  cursor: grab;
  touch-action: none;
  user-select: none;
}

#bay:active { cursor: grabbing }

main > header {
  position: absolute;
  inset: 1rem auto auto 1.25rem;
  pointer-events: none;
}

h1 { margin: 0; font-size: 1.7rem; font-style: italic; font-weight: 400 }
