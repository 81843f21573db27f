.plate { fill: var(--bakelite); stroke: color-mix(in srgb, var(--cord) 55%, #000); stroke-width: 1.5 }
.name { font: 600 16px var(--font-heading); fill: var(--cord) }
.question { font: italic 700 6.5rem var(--font-heading); fill: var(--cord); opacity: 0.13 }
.backward { font-style: italic; font-weight: 400; fill: var(--ivory) }
:global(.scale-narrow) .question { font-size: 4rem }
:global(.scale-narrow) .name { font-size: 13px }

path { fill: none; stroke-linecap: round }
.cord { opacity: 0.42; transition: opacity 0.25s }
.cord.used, .cord.blamed, .cord.solved { opacity: 1 }
.shadow { stroke: #000; stroke-width: calc(var(--cord-width) + 3px) }
.cloth { stroke: var(--cord); stroke-width: var(--cord-width) }
.used .cloth { stroke-width: calc(var(--cord-width) + 2px) }
.braid { stroke: #0005; stroke-width: var(--cord-width); stroke-dasharray: 1.5 3.5; stroke-linecap: butt }
.blamed .shadow { stroke: var(--fault); stroke-width: calc(var(--cord-width) + 8px) }
.crossed { stroke: var(--fault); stroke-width: 3; stroke-dasharray: 7 8 }
.possible { stroke: var(--cord); stroke-width: 2.2; stroke-dasharray: 0.1 5.5 }
