@import "stet/look";

/* The page is a telephone exchange after dark: walnut, black bakelite, brass and lamplight. */
@palette { color: #e3b866; gray: warm }

:root {
  --font-heading: "Iowan Old Style", "Palatino Linotype", Palatino, Georgia, serif;
  --radius: 8px;

  --brass: #e3b866;
  --old-brass: #8d6f3a;
  --bakelite: #15110e;
  --ivory: #f3e9d2;
  --faded: #b9a98c;
  --lamp: #ffe9a3;
  --fault: #ff9d3c;
  --hint: #dcc4ff;
}

.segmented [aria-pressed=true] { color: var(--bakelite); background: var(--ivory) }

/* Each panel has a bright color for the dark board, and an ink for the notebook's paper. */
.panel-red { --cord: #f0665a; --ink: #a92c22 }
.panel-blue { --cord: #62a8f5; --ink: #1f569c }
.panel-green { --cord: #63cc98; --ink: #1b6a45 }

@media (prefers-reduced-motion: reduce) {
  *, ::before, ::after { animation: none !important; transition: none !important }
}
