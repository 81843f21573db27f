.exchange {
  padding: 0.75rem max(1.25rem, 50vw - 46rem) 0.4rem;
  min-height: 100dvh;
  color: var(--ivory);
  background:
    radial-gradient(ellipse 70% 55% at 62% 0, #6b442455, transparent),
    repeating-linear-gradient(90deg, #0000 0 5px, #0000000d 5px 7px, #0000 7px 17px, #ffffff04 17px 19px),
    #261911;
}

header {
  display: flex;
  flex-wrap: wrap;
  gap: 0.3rem 0.4rem;
  align-items: center;
  justify-content: space-between;
  margin-bottom: 0.75rem;
}

h1 { margin: 0; font: 600 1.65rem/1.15 var(--font-heading); color: var(--brass); white-space: nowrap }
hgroup p { margin: 0; font-size: 0.85rem; color: var(--faded) }

hgroup { flex: 1 0 auto }
.picker, .controls { display: flex; gap: 0.4rem; align-items: center }

main {
  display: grid;
  grid-template-columns: 27rem minmax(0, 1fr);
  gap: 1.4rem;
  align-items: start;
}

.desk { display: flex; flex-direction: column; gap: 0.65rem }
.grids { display: grid; grid-template-columns: repeat(3, minmax(0, 1fr)); gap: 0.75rem }
nav { display: none }
:global(:is(#grids, #calls)) { outline: 0 }

@media (max-height: 46rem) and (min-width: 40rem), (min-width: 70.01rem) and (max-width: 78rem) {
  hgroup p { display: none }
}

/* So that the grids stay put, a fourth line spreads into the gaps around the message. */
@media (min-width: 70.01rem) {
  .message-place { --longest-message: 5.7rem; display: grid; align-content: center; height: 4.5rem }
}

/* In a window this short, the message could be scrolled out of either edge. */
@media (min-width: 70.01rem) and (max-height: 34rem) {
  .message-place { --longest-message: 4.5rem; position: sticky; z-index: 2; inset-block: 0 }
}

/* On a small screen everything is in one column. The message goes near the end, so that the grids
   don't move under a finger when its length changes, and it stays in view while they scroll. */
@media (max-width: 70rem) {
  .exchange { padding: 0.6rem 0.6rem 0 }
  main { display: flex; flex-direction: column; gap: 0.75rem; align-items: stretch }
  .desk { display: contents }
  .grids { grid-template-columns: repeat(auto-fit, minmax(13rem, 1fr)) }
  .picker { order: 1; width: 100% }
  .drawing, .grids { order: -1 }
  .message-place { position: sticky; z-index: 2; bottom: var(--under-message) }
  .message-place { margin-inline: -0.6rem; padding: 0.3rem 0.6rem 0; background: #261911 }
  nav { display: grid; grid-template-columns: 1fr 1fr; gap: 0.4rem; margin-top: 0.35rem }
  nav button { height: 1.9rem; min-height: 0; padding-block: 0; background: var(--bakelite); border: 1px solid #8d6f3a88 }
}

/* If there's room, the drawing and the tools stay in view too. */
@media (max-width: 70rem) and (min-height: 36rem) {
  .drawing, .tools-place { position: sticky; z-index: 2; margin-inline: -0.6rem; background: #261911 }
  .drawing { top: 0; padding: 0.3rem 0.6rem }
  .message-place { margin-bottom: -0.75rem }
  .tools-place { bottom: 0; display: grid; grid-template-columns: minmax(0, 1fr); height: 3.25rem; padding-inline: 0.6rem }
}

@media (max-width: 40rem) {
  h1 { font-size: min(1.3rem, 5.6vw) }
  hgroup p { display: none }
  .controls { gap: 0 }
  .controls :global(button) { width: 2.1rem; min-width: 0; padding: 0 }
  .picker { gap: 0; justify-content: space-between }
}
