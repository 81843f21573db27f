/* The page's header, and then its layouts. All sizes and places of the message are set here. */
.exchange {
  padding: 0.75rem max(1.25rem, 50vw - 46rem) 0.4rem;
  min-height: 100dvh;
  color: var(--ivory);
  background:
    radial-gradient(ellipse 70% 55% at 62% 0, #6b442455, transparent),
    repeating-linear-gradient(90deg, #0000 0 5px, #0000000d 5px 7px, #0000 7px 17px, #ffffff04 17px 19px),
    #261911;
}

header {
  display: flex;
  flex-wrap: wrap;
  gap: 0.3rem 0.4rem;
  align-items: center;
  justify-content: space-between;
  margin-bottom: 0.75rem;
}

h1 { margin: 0; font: 600 1.65rem/1.15 var(--font-heading); color: var(--brass); white-space: nowrap }
hgroup p { margin: 0; font-size: 0.85rem; color: var(--faded) }

hgroup { flex: 1 0 auto }
.picker, .controls { display: flex; gap: 0.4rem; align-items: center }

@media (max-height: 46rem) and (min-width: 40rem), (min-width: 70.01rem) and (max-width: 78rem) {
  hgroup p { display: none }
}

@media (max-width: 40rem) {
  h1 { font-size: min(1.3rem, 5.6vw) }
  hgroup p { display: none }
  .controls { gap: 0 }
  .controls :global(button) { width: 2.1rem; min-width: 0; padding: 0 }
  .picker { gap: 0; justify-content: space-between }
}

/* There are four layouts: two columns or one, each in a tall window or a short one. In all of them
   the message stays in view, and doesn't move or cover the cell that was just pressed.

   Each sets --longest-message, past which the message's words scroll within it. Where something
   sticks to an edge of the window, scroll-padding keeps whatever has the focus clear of it. */
:global(html) {
  /* A message with three lines of text, as message.css draws it. */
  --three-lines: 4.5rem;
  --calls-width: 27rem;
  --desk-gap: 0.65rem;
  --focus-clearance: 0.5rem;
}

main {
  display: grid;
  grid-template-columns: var(--calls-width) minmax(0, 1fr);
  gap: 1.4rem;
  align-items: start;
}

.desk { display: flex; flex-direction: column; gap: var(--desk-gap) }
.grids { display: grid; grid-template-columns: repeat(3, minmax(0, 1fr)); gap: 0.75rem }
.message-place :global(.message) { min-height: var(--three-lines); max-height: var(--longest-message) }
:global(:is(#grids, #calls)) { outline: 0 }

/* These buttons show only in one column, which is how app.stet tells that there's just one. */
nav { display: none }

/* The game's notices appear over the calls, where they hide nothing that's being worked on. The
   one that says that saving has failed is Stet's own, in #notices, and is kept off the message. */
:global(.toasts) { --toasts-inset: auto auto 1rem 1rem }

/* 1. Two columns. The calls are on the left, and the drawing, message, grids and tools on the right.
   So that the grids stay put, the message's place is always three lines high. A fourth line spreads
   into nearly all of the gaps above and below it. */
@media (min-width: 70.01rem) {
  :global(html) { --longest-message: calc(var(--three-lines) + 2 * (var(--desk-gap) - 0.05rem)) }
  .message-place { display: grid; align-content: center; height: var(--three-lines) }
}

/* 2. Two columns, in a window so short that the message could be scrolled out of either edge. It
   sticks there instead, where a fourth line would have no gap to spread into. */
@media (min-width: 70.01rem) and (max-height: 34rem) {
  :global(html) {
    --longest-message: var(--three-lines);
    scroll-padding-top: calc(var(--longest-message) + var(--focus-clearance));
  }

  .message-place { position: sticky; z-index: 2; inset-block: 0 }
  :global(#notices) { max-width: calc(var(--calls-width) - 1rem); margin-left: 0 }
}

/* 3. One column: the drawing, grids, calls, message and tools. The message comes after the grids, so
   that they don't move under a finger when its length changes. It sticks to the foot of the window
   and grows upward, but leaves 16rem for a whole grid where it can. */
@media (max-width: 70rem) {
  :global(html) {
    --longest-message: clamp(var(--three-lines), 100vh - 16rem, 8.5rem);
    --above-message: 0.3rem;
    --under-message: 0px;
    --side-margin: 0.6rem;
    --stack-gap: 0.75rem;
    scroll-padding-bottom: calc(var(--longest-message) + var(--above-message) + 0.1rem);
  }

  .exchange { padding: 0.6rem var(--side-margin) 0 }
  .picker { order: 1; width: 100% }
  main { display: flex; flex-direction: column; gap: var(--stack-gap); align-items: stretch }
  .desk { display: contents }
  .drawing, .grids { order: -1 }
  .grids { grid-template-columns: repeat(auto-fit, minmax(13rem, 1fr)) }
  nav { display: grid; grid-template-columns: 1fr 1fr; gap: 0.4rem; margin-top: 0.35rem }
  nav button { height: 1.9rem; min-height: 0; padding-block: 0; background: var(--bakelite); border: 1px solid #8d6f3a88 }

  .message-place {
    position: sticky;
    z-index: 2;
    bottom: var(--under-message);
    margin-inline: calc(-1 * var(--side-margin));
    padding: var(--above-message) var(--side-margin) 0;
    background: #261911;
  }

  /* The message stops short of the pressed cell. app.stet sets --room to the pixels of the window
     that are below that cell. Without one, --up-to-cell has no value either. */
  .message-place :global(.message) {
    --up-to-cell: calc(var(--room) * 1px - var(--under-message) - var(--above-message));
    max-height: min(var(--longest-message), var(--up-to-cell, var(--longest-message)));
  }

  /* The game's notices clear the tools and a message of three lines. */
  :global(.toasts) { --toasts-inset: auto auto 9rem 1rem }
  :global(#notices) { inset-block: 0.5rem auto }
}

/* 4. One column, in a window that's tall enough for the drawing to stick to its top as well, and the
   tools to its foot. The message sits on the tools, and overlaps them by a hair to leave no seam. */
@media (max-width: 70rem) and (min-height: 36rem) {
  :global(html) {
    --longest-message: 11.25rem;
    --tools-height: 3.25rem;
    --under-message: calc(var(--tools-height) - 0.05rem);

    /* board.css keeps the drawing to 38vh, and a phone's is 54vw high. Its buttons add 3rem. */
    scroll-padding-top: calc(min(38vh, 54vw) + 3rem);

    /* Only a phone wraps a message to its longest, so a wider window allows for less. */
    --message-allowance: 7.25rem;
    scroll-padding-bottom: calc(var(--tools-height) + var(--message-allowance) + var(--focus-clearance));
  }

  .drawing, .tools-place { position: sticky; z-index: 2; margin-inline: calc(-1 * var(--side-margin)); background: #261911 }
  .drawing { top: 0; padding: 0.3rem var(--side-margin) }
  .message-place { margin-bottom: calc(-1 * var(--stack-gap)) }

  .tools-place {
    bottom: 0;
    display: grid;
    grid-template-columns: minmax(0, 1fr);
    height: var(--tools-height);
    padding-inline: var(--side-margin);
  }
}

/* A phone has layout 3 or 4, with narrower lines and smaller type in the message. */
@media (max-width: 40rem) {
  :global(html) { --message-allowance: var(--longest-message) }
  .message-place :global(.message) { min-height: 4rem }
}
