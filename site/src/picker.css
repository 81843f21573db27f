.stepper { display: flex; align-items: center }
.edition { min-width: 3.6rem; font: 600 1.1rem var(--font-heading); text-align: center }
