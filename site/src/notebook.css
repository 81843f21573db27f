.notebook {
  --rule: #c9b78f;
  padding-block: 0.9rem 1rem;
  color: #33281c;
  background: linear-gradient(90deg, #0000 2.1rem, #c4564566 2.1rem calc(2.1rem + 1px), #0000 0), #f4ead0;
  border-radius: 3px 10px 10px 3px;
  box-shadow: 2px 2px 0 #d8caa6, 4px 4px 0 #b5a67f, 6px 10px 24px #000a;
}

header {
  display: flex;
  align-items: baseline;
  justify-content: space-between;
  padding-inline: 2.6rem 0.9rem;
}

h2 { margin: 0; font: italic 600 1.45rem var(--font-heading); color: inherit }

.tally { font: italic 0.95rem var(--font-heading); color: #6b5a40 }

ol { margin: 0; padding: 0; list-style: none }
li { margin: 0; border-bottom: 1px solid var(--rule) }

.headings, .entry {
  display: grid;
  grid-template-columns: 1.9rem 2.1rem 1fr 4.9rem 1.2rem;
  gap: 0.2rem;
  align-items: center;
  padding: 0 0.5rem 0 0;
}

.headings {
  padding-block: 0.4rem 0.2rem;
  font: italic 0.85rem var(--font-heading);
  color: #6b5a40;
  border-bottom: 3px double var(--rule);
}

.headings :nth-child(2) { justify-self: center }

.entry {
  width: 100%;
  height: clamp(2.05rem, 5vh, 2.9rem);
  min-height: 0;
  color: inherit;
  border-radius: 0;
  cursor: pointer;
}

.entry:hover { background: #d9b95c30 }
.entry:has(.contradicted) { background: #ff8a2b55 }
.entry[aria-current] { background: #f3cd5a80; box-shadow: inset 4px 0 #8a5a12 }
.entry:focus-visible { outline: 2px solid #33281c; outline-offset: -2px }

.ordinal { justify-self: end; font: italic 0.9rem var(--font-heading); color: #6b5a40 }

.socket {
  display: inline-grid;
  flex: none;
  place-items: center;
  justify-self: center;
  width: 1.35rem;
  height: 1.35rem;
  font: 700 0.8rem var(--font-sans);
  border: 1.5px solid currentColor;
  border-radius: 50%;
}

.connected { display: grid; font-size: 0.9rem; color: #8a5a12 }
.contradicted { display: grid; font-size: 0.9rem; color: #b53d00 }
.legs { display: flex; gap: 2px }
.rings { display: flex; gap: 0.3rem; align-items: center; font: 1rem var(--font-heading) }

.leg {
  display: inline-flex;
  gap: 1px;
  align-items: center;
  height: 1.4rem;
  padding-inline: 0.35rem 0.6rem;
  font: 700 0.75rem var(--font-sans);
  color: var(--ink);
  background: color-mix(in srgb, var(--cord) 30%, #fffaf0);
  clip-path: polygon(0 0, calc(100% - 7px) 0, 100% 50%, calc(100% - 7px) 100%, 0 100%);
}

.leg.traced { color: #fffaf0; background: var(--ink) }

.leg.backward {
  padding-inline: 0.4rem 0.3rem;
  clip-path: polygon(7px 0, 100% 0, 100% 100%, 7px 100%, 0 50%);
}

.leg :global(svg) { width: 0.75rem; height: 0.75rem; stroke-width: 3 }

/* The stamp lands in the heading, clear of the calls, and its margins keep it from moving them. */
.stamp {
  align-self: center;
  margin: -1rem -0.25rem -0.75rem;
  padding: 0.1rem 0.4rem;
  font: 700 0.95rem var(--font-heading);
  color: #a92c22;
  text-transform: uppercase;
  letter-spacing: 0.04em;
  white-space: nowrap;
  border: 4px double;
  border-radius: 6px;
  rotate: -6deg;
  animation: stamp 0.3s 0.7s ease-in backwards;
}

@keyframes stamp { from { scale: 1.25; opacity: 0 } }

/* A high-contrast theme leaves the chosen call its ink, but takes away the paper behind it. */
@media (forced-colors: active) {
  .entry[aria-current] { background: #f4db95 }
}

@media (max-width: 30rem) {
  .headings, .entry { grid-template-columns: 1.9rem 1.7rem 1fr 4.4rem 1rem; gap: 0.1rem; padding-right: 0.25rem }
  .stamp + .tally { display: none }
  .rings { gap: 0.2rem; font-size: 0.92rem }
  .legs { flex-wrap: wrap; gap: 1px }
  .leg { height: 1.1rem; padding-inline: 0.25rem 0.45rem; font-size: 0.7rem }
  .leg.backward { padding-inline: 0.25rem 0.15rem }
}

/* On a tablet the notebook lies open at two pages. */
@media (min-width: 50rem) and (max-width: 70rem) {
  .notebook { background: linear-gradient(90deg, #0000 47%, #0002 50%, #0000 53%), #f4ead0 }
  header { padding-bottom: 0.4rem; border-bottom: 3px double var(--rule) }
  .headings { display: none }
  ol { columns: 2; column-gap: 0.5rem }
  .entry { height: 2.5rem }
}
