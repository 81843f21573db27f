.board {
  --cord-width: 6px;
  display: block;
  width: 100%;
  max-height: max(11.5rem, min(38vh, 100vh - 28rem));
  background: linear-gradient(#3a2617, #2a1a0f);
  border-radius: 10px;
  box-shadow: 0 0 0 1px #000, 0 0 0 2px #8d6f3a88, inset 0 2px 18px #000a, 0 8px 20px #0008;
  user-select: none;
  touch-action: none;
}

/* The grids' cells take a quarter of the window's height, and the rest of the desk about 19rem. */
.scale-wide { max-height: min(38vh, 75vh - 19rem) }
.scale-narrow { --cord-width: 4.5px }

.board :global(text) { text-anchor: middle; dominant-baseline: central }
path { fill: none; stroke-linecap: round; stroke-linejoin: round }

.wire { stroke: var(--old-brass); stroke-width: 2 }
.board :global(.caption) { font: italic 13px var(--font-heading); fill: var(--faded) }
.scale-narrow :global(.caption) { font-size: 12px }

.current {
  stroke: var(--lamp);
  stroke-width: 2.6;
  stroke-dasharray: 1;
  filter: drop-shadow(0 0 4px #ffc94d);
  animation: flow 0.55s ease-out;
  pointer-events: none;
}

.loose { stroke: var(--cord); stroke-width: var(--cord-width); filter: drop-shadow(0 3px 2px #000) }

.sockets .round { cursor: grab }
.round circle { fill: #0a0806; stroke: var(--old-brass); stroke-width: 2 }
.round text { font: 700 13px var(--font-sans); fill: var(--faded) }
.scale-narrow .round text { font-size: 12px }
.plugged circle { fill: color-mix(in srgb, var(--cord) 45%, #000); stroke: var(--brass) }
.plugged text { fill: #fff }
.offered circle { stroke: var(--cord); stroke-width: 3 }

.waiting circle, .wanted .lamp circle { stroke: var(--lamp); stroke-width: 3 }
.waiting circle { animation: pulse 1.1s ease-in-out infinite alternate }
.waiting text, .wanted .lamp text { fill: var(--lamp) }

.calling circle, .reached .lamp circle {
  fill: var(--lamp);
  stroke: var(--brass);
  filter: drop-shadow(0 0 8px #ffc94d);
}

.calling text, .reached .lamp text { fill: var(--bakelite) }

.subscriber { color: var(--faded) }
.subscriber.wanted { color: var(--lamp) }
.subscriber.reached:not(.wanted) { --lamp: var(--fault); color: var(--fault) }
.board .who { font: 17px var(--font-heading); fill: currentColor; text-anchor: start }
.reached .portrait { animation: ring 0.12s 0.45s 7 alternate }
.portrait :global(svg) { width: 18px; height: 18px }

/* When the puzzle is solved, the six bells ring in turn. */
.solved .subscriber { color: var(--lamp) }
.solved .lamp circle { fill: var(--lamp); filter: drop-shadow(0 0 8px #ffc94d) }
.solved .lamp text { fill: var(--bakelite) }
.solved .lamp circle, .solved .lamp text { transition: fill 0.2s calc(var(--turn) * 0.16s) }
.solved .portrait { animation: ring 0.12s calc(var(--turn) * 0.16s) 11 alternate }

@keyframes flow { from { stroke-dashoffset: 1 } }
@keyframes pulse { to { filter: drop-shadow(0 0 7px #ffc94d) } }
@keyframes ring { from { rotate: -16deg } to { rotate: 16deg } }
