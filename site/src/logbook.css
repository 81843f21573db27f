/* A ledger of the notebook's paper, bound in green cloth with a brass edge. */
.logbook {
  --rule: #c9b78f;
  --pencil: #6b5a40;
  display: flex;
  flex-direction: column;
  gap: 0.5rem;
  width: min(34rem, 100vw - 1rem);
  max-width: none;
  height: min(42rem, 100dvh - 1rem);
  max-height: none;
  padding: 0.6rem 1.1rem 0.9rem 1.4rem;
  color: #33281c;
  background: linear-gradient(90deg, #0003, #0000 1.1rem), #f4ead0;
  border: solid #1f3d2e;
  border-width: 6px 6px 6px 14px;
  border-radius: 4px 12px 12px 4px;
  box-shadow: 0 0 0 1px var(--old-brass), 0 14px 40px #000c;
}

header { display: flex; align-items: center; justify-content: space-between; margin: 0 }
header button { margin: 0 }
h2 { margin: 0; font: italic 600 1.7rem var(--font-heading); color: inherit; outline: 0 }

.logbook :global(:is(button, input):focus-visible) { outline: 2px solid #33281c }
.logbook :global([role=tablist]) { flex: none; margin: 0; border-color: var(--rule) }
.logbook :global([role=tab]) { font: 600 1.05rem var(--font-heading) }

/* A high-contrast theme gives the chosen tab a background of its own, which red ink is lost on. */
@media (forced-colors: none) {
  .logbook :global([role=tab]) { color: var(--pencil) }
  .logbook :global([role=tab][aria-selected=true]) { color: #a92c22 }
}

.leaf { display: flex; flex: 1; flex-direction: column; gap: 0.6rem; min-height: 0; padding: 0 }

.totals { display: grid; grid-template-columns: repeat(3, 1fr); margin: 0; text-align: center }
.totals div { display: flex; flex-direction: column-reverse }
.totals div + div { border-left: 1px solid var(--rule) }
dd { margin: 0; font: 600 1.7rem/1.15 var(--font-heading) }
dt, .note { margin: 0; font: italic 1rem var(--font-heading); color: var(--pencil) }
.note { text-align: center }
.blank { padding: 2rem 1rem; border-top: 3px double var(--rule) }

form { display: flex; flex-wrap: wrap; gap: 0.25rem 0.5rem; align-items: center; justify-content: center; max-width: none }
label { margin: 0; font: 1rem var(--font-heading); color: inherit }
input { width: 4.75rem; font: 600 1.05rem var(--font-heading); color: inherit; background: #fffaf0; border-color: var(--pencil) }
form button { color: var(--ivory); background: #1f3d2e }
form p { width: 100%; margin: 0; font: italic 1rem var(--font-heading); color: #a92c22; text-align: center }

.entries { min-height: 8rem; margin: 0; padding: 0; background: none; border: 0; border-radius: 0 }
.entries :global(table) { width: 100%; min-width: 0 }
.entries :global(th:first-child) { width: 26% }
.entries :global(th:nth-child(2)) { width: 28% }
.entries :global(tr) { --row-background: #0000 }
.entries :global(tbody tr:hover) { --row-background: #d9b95c30 }
.entries :global(tr:has([aria-current])) { --row-background: #f3cd5a80 }

.entries :global(:is(th, td)) {
  padding-inline: 0.5rem;
  font: 1rem var(--font-heading);
  color: inherit;
  text-align: start;
  white-space: normal;
  border-color: var(--rule);
}

.entries :global(th) {
  font-style: italic;
  color: var(--pencil);
  background: #f4ead0;
  border-bottom: 3px double var(--rule);
}

.row-link { font: inherit; font-weight: 700; color: inherit; cursor: pointer }

/* A pencilled note in the margin. */
.give-up {
  position: static;
  width: 100%;
  min-height: 2.25rem;
  font: italic 0.9rem var(--font-heading);
  color: var(--pencil);
  text-align: center;
  white-space: normal;
  text-decoration: underline dotted;
  text-underline-offset: 0.2em;
  outline-offset: -2px;
  cursor: pointer;
}

.give-up:hover { color: #a92c22 }

/* It takes every tap on its cell, over the link that covers the row. */
.entries :global(td:last-child:has(button)) { position: relative; padding: 0 }
.give-up::after { position: absolute; inset: 0; content: "" }

.stamped {
  padding: 0 0.35rem;
  font-size: 0.8rem;
  font-weight: 700;
  color: #a92c22;
  text-transform: uppercase;
  letter-spacing: 0.06em;
  border: 1.5px solid;
  border-radius: 3px;
}

@media (max-width: 30rem) {
  .logbook { padding-inline: 0.7rem 0.5rem; border-width: 4px 4px 4px 8px }
  .entries :global(:is(th, td)) { padding-inline: 0.25rem; font-size: 0.9rem }
}
