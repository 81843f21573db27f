.stepper { display: flex; align-items: center }
.edition { min-width: 3.6rem; font: 600 1.1rem var(--font-heading); text-align: center }
.seal { display: grid; margin-left: 0.15rem; font-size: 1.1rem; color: var(--lamp) }

@media (max-width: 40rem) {
  .segmented :global(svg) { display: none }
  .segmented button { padding-inline: clamp(0.25rem, 6vw - 1rem, 0.5rem) }
  .edition { min-width: 2.6rem; font-size: min(1rem, 4.2vw); white-space: nowrap }
  button.icon { width: min(1.9rem, 7.5vw); min-width: 0; padding: 0 }
}
