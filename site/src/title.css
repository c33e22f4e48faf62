header {
  position: relative;
  isolation: isolate;
  text-shadow: 0 1px 8px #04161f;
  pointer-events: none;
}

/* A soft shadow keeps the words readable over sand, mist and lilies. */
header::before {
  content: "";
  position: absolute;
  z-index: -1;
  inset: -1rem auto auto -1rem;
  width: 48rem;
  height: min(14rem, 30dvh);
  background: radial-gradient(farthest-side at 0 0, rgb(4 22 31 / 0.85), rgb(4 22 31 / 0.6) 55%, transparent);
}

h1 { margin: 0; font-size: 1.9rem }
p { max-width: 32rem; margin: 0.3rem 0 0 }
.hint { color: #d5e1e3; font-size: 0.9rem }
.errand { font-size: 1.05rem }
.errand strong { color: var(--gold) }

/* The title gives way to a notice. */
:global(main:has(.toast)) :is(h1, .hint) { opacity: 0 }

/* Compact. */
@container window (width <= 46rem) or (height <= 32.5rem) {
  header { padding: 0.3rem }
  h1 { font-size: 1.25rem }
  .hint, .errand { font-size: 0.8rem }
}

/* Scrolling: the bay mustn't jump when the errand wraps. style.css explains the condition. */
@container window (width < calc((1rem - 16px) * 9999)) and
  ((width < 22.5rem) or (height < 20rem) or ((width < 30rem) and (height < 26.25rem))) {
  .errand { min-height: 2lh }
}
