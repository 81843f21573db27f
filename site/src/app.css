.exchange { max-width: 92rem; margin-inline: auto; padding: 0.75rem 1.25rem 1rem }

header {
  display: flex;
  flex-wrap: wrap;
  gap: 0.5rem 1.5rem;
  align-items: center;
  justify-content: space-between;
  margin-bottom: 0.75rem;
}

h1 { margin: 0; font: 600 1.65rem/1.15 var(--font-heading); color: var(--brass) }
hgroup p { margin: 0; font-size: 0.85rem; color: var(--faded) }

main {
  display: grid;
  grid-template-columns: 26rem minmax(0, 1fr);
  gap: 1.4rem;
  align-items: start;
}

.desk { display: grid; gap: 0.65rem; grid-template-columns: minmax(0, 1fr) }
.grids { display: grid; grid-template-columns: repeat(auto-fit, minmax(13rem, 1fr)); gap: 0.75rem }
