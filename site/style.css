@import "stet/look";

/* The page is a telephone exchange after dark: walnut, black bakelite, brass and lamplight. */
@palette { color: #e3b866; gray: warm }

:root {
  --font-heading: "Iowan Old Style", "Palatino Linotype", Palatino, Georgia, serif;
  --radius: 8px;

  --brass: #e3b866;
  --old-brass: #8d6f3a;
  --bakelite: #15110e;
  --ivory: #f3e9d2;
  --faded: #b9a98c;
  --lamp: #ffe9a3;
  --fault: #ff9d3c;
  --hint: #dcc4ff;
}

/* Whatever gets the focus is scrolled clear of the drawing, the tools and the longest message. */
@media (min-width: 70.01rem) and (max-height: 34rem) {
  html { scroll-padding-top: 5rem }
}

/* In a short window, the message leaves room for a whole grid. */
@media (max-width: 70rem) {
  html { --longest-message: clamp(4.5rem, 100vh - 16rem, 8.5rem); --under-message: 0px }
  html { scroll-padding-bottom: calc(var(--longest-message) + 0.4rem) }
}

@media (max-width: 70rem) and (min-height: 36rem) {
  html { --longest-message: 11.25rem; --under-message: 3.2rem }
  html { scroll-padding-block: calc(min(38vh, 54vw) + 3rem) 11rem }
}

@media (max-width: 40rem) and (min-height: 36rem) {
  html { scroll-padding-bottom: 15rem }
}

/* Notices appear over the notebook, where they hide nothing that is being worked on. The one that
   says that saving has failed is kept off the message. */
.toasts { --toasts-inset: auto auto 1rem 1rem }

@media (max-width: 70rem) {
  .toasts { --toasts-inset: auto auto 9rem 1rem }
  #notices { inset-block: 0.5rem auto }
}

@media (min-width: 70.01rem) and (max-height: 34rem) {
  #notices { max-width: 26rem; margin-left: 0 }
}

.segmented [aria-pressed=true] { color: var(--bakelite); background: var(--ivory) }

/* Each panel has a bright color for the dark board, and an ink for the notebook's paper. */
.panel-red { --cord: #f0665a; --ink: #a92c22 }
.panel-blue { --cord: #62a8f5; --ink: #1f569c }
.panel-green { --cord: #63cc98; --ink: #1b6a45 }

@media (prefers-reduced-motion: reduce) {
  *, ::before, ::after { animation: none !important; transition: none !important }
}
