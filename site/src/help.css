.help { width: min(38rem, 100vw - 1.5rem); max-width: none; color: var(--ivory); background: #241a12 }

h2 { font: 600 1.5rem var(--font-heading); color: var(--brass); outline: 0 }
p, li { line-height: 1.45; color: var(--ivory) }
strong { color: var(--brass) }
ol { margin: 0 0 0.75rem; padding-left: 1.3rem }
li + li { margin-top: 0.35rem }

figure { margin: 0.75rem 0; text-align: center }
figcaption { font: italic 0.95rem var(--font-heading); color: var(--faded) }
svg { width: 100%; max-width: 27rem }
rect { fill: var(--bakelite); stroke: var(--cord); stroke-opacity: 0.6 }
path { fill: none; stroke-linecap: round }
circle { fill: #0a0806; stroke: var(--brass); stroke-width: 2 }
text { font: 600 14px var(--font-sans); fill: var(--ivory); text-anchor: middle; dominant-baseline: central }
.known { stroke: var(--cord); stroke-width: 6 }
.missing { stroke: var(--cord); stroke-width: 4; stroke-dasharray: 0.1 8 }
.wire { stroke: var(--lamp); stroke-width: 2.5 }
