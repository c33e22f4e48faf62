/*
A notice takes the place of the title, which is all that a small screen can spare. Stet's toasts
widget draws it, so these rules are global.
*/
:global(.toasts) {
  --toasts-inset: 0.5rem auto auto 1rem;
  width: min(26rem, 100vw - 7.2rem, 74vw - 1rem);
  padding: 0;
}

:global(.toast) { background: var(--surface); color: var(--cream); white-space: pre-line }

/* play.announce says why a notice has a blank button. */
:global(.toast button:empty) { display: none }

/* Compact. */
@container window (width <= 46rem) or (height <= 32.5rem) {
  :global(.toasts) { --toasts-inset: 0 auto auto 0.4rem }
  :global(.toast) { gap: 0.2rem; padding: 0.3rem 0.5rem; font-size: 0.75rem; line-height: 1.15 }
}

/*
Scrolling: a notice scrolls with the title, or the errand would pass under it. The widget sets
`position: fixed` in the element's style attribute, which only `!important` can override. style.css
explains the condition.
*/
@container window (width < calc((1rem - 16px) * 9999)) and
  ((width < 22.5rem) or (height < 20rem) or ((width < 30rem) and (height < 26.25rem))) {
  :global(.toasts) { position: absolute !important; width: min(26rem, 100% - 0.8rem) }
}
