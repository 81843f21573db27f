@import "stet/look";

/* The page is a telephone exchange after dark: walnut, black bakelite, brass and lamplight. */
@palette { color: #e3b866; gray: warm }

:root {
  --font-heading: "Iowan Old Style", "Palatino Linotype", Palatino, Georgia, serif;
  --radius: 8px;

  --brass: #e3b866;
  --old-brass: #8d6f3a;
  --bakelite: #15110e;
  --ivory: #f3e9d2;
  --faded: #b9a98c;
  --lamp: #ffe9a3;
  --fault: #ff9d3c;
  --hint: #dcc4ff;
}

/* Whatever gets the focus is scrolled clear of the drawing, the tools and the longest message. */
@media (max-width: 70rem) and (min-height: 36rem) {
  html { scroll-padding-block: calc(min(38vh, 54vw) + 3rem) 11rem }
}

@media (max-width: 40rem) and (min-height: 36rem) {
  html { scroll-padding-bottom: 15rem }
}

/* Notices appear over the notebook, where they hide nothing that is being worked on. */
.toasts { --toasts-inset: auto auto 1rem 1rem }

@media (max-width: 70rem) {
  .toasts { --toasts-inset: auto auto 9rem 1rem }
}

.segmented [aria-pressed=true] { color: var(--bakelite); background: var(--ivory) }

/* Each panel has a bright color for the dark board, and an ink for the notebook's paper. */
.panel-red { --cord: #f0665a; --ink: #a92c22 }
.panel-blue { --cord: #62a8f5; --ink: #1f569c }
.panel-green { --cord: #63cc98; --ink: #1b6a45 }

@media (prefers-reduced-motion: reduce) {
  *, ::before, ::after { animation: none !important; transition: none !important }
}
