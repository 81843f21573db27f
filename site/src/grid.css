.panel {
  padding: 0.45rem 0.6rem 0.5rem 0.35rem;
  background: linear-gradient(#1f1914, var(--bakelite));
  border: 1px solid #000;
  border-top: 3px solid var(--cord);
  border-radius: 8px;
  box-shadow: 0 0 0 1px #8d6f3a55, 0 6px 16px #0008;
}

header { display: flex; align-items: baseline; justify-content: space-between; padding-left: 0.45rem }
h2 { margin: 0; font: 600 1.05rem var(--font-heading); color: var(--cord) }
.count { font-size: 0.8rem; color: var(--faded) }

table { display: table; width: 100%; margin: 0; table-layout: fixed; border-spacing: 2px; border-collapse: separate }
tr, th, td { padding: 0; text-align: center; vertical-align: middle; background: none; border: 0 }
th { font: 700 0.85rem var(--font-sans); color: var(--brass) }
thead th { height: 1.6rem }
tr:hover > th[scope=row] { color: #fff }

.corner { position: relative; font: italic 0.72rem/1 var(--font-heading); color: var(--faded) }
.corner :first-child { position: absolute; top: 0.1rem; right: 0 }
.corner :last-child { position: absolute; bottom: -0.1rem; left: 0.3rem }

.cell {
  position: relative;
  display: grid;
  place-items: center;
  width: 100%;
  height: clamp(1.75rem, min(4.1vh, max(4vw, 2rem)), 2.75rem);
  min-height: 0;
  padding: 0;
  color: #ffffff66;
  background: color-mix(in srgb, var(--cord) 13%, #2f2820);
  border-radius: 4px;
  cursor: pointer;
  touch-action: manipulation;
  transition: background-color 0.15s;
}

.cell :global(svg) { width: 1.15rem; height: 1.15rem; stroke-width: 3 }

.cell[data-look=ticked] { color: var(--bakelite); background: var(--cord) }
.cell.on-route { box-shadow: inset 0 0 0 2px var(--lamp), 0 0 9px #ffc94daa }
.cell[data-look=crossed] { color: var(--ivory); background: #1d1813 }
.cell[data-look=ruled_out] { color: #5b4f40; background: #1d1813 }
.cell[data-look=ruled_out] :global(svg) { width: 0.8rem; height: 0.8rem }

.cell.blamed {
  z-index: 1;
  box-shadow: 0 0 0 2px var(--bakelite), 0 0 0 4px var(--fault), 0 0 12px 4px var(--fault);
}

.cell.blamed[data-look=crossed] { color: var(--fault) }

.cell.hinted { z-index: 1; outline: 2px dashed var(--hint); outline-offset: 0 }

/* This comes after the other outlines, so that none of them hides it. */
.cell:focus-visible { outline: 2px solid #fff; outline-offset: 0 }

/* A blank cell holds an unseen copy of the pen's mark, which shows faintly under the pointer. */
.cell[data-look=blank] :global(svg) { visibility: hidden }

@media (hover: hover) and (forced-colors: none) {
  .cell:hover { filter: brightness(1.25) }
  .cell[data-look=blank]:hover :global(svg) { visibility: visible }
}

/* A high-contrast theme drops shadows and colors, so borders take their place. */
@media (forced-colors: active) {
  .cell.on-route { border: 3px solid }
  .cell.blamed { border: 5px double }
}
