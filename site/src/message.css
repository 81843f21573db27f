/* How the message looks. app.css sets its height and place, and --three-lines there is made to fit
   the padding, border and type here. */
.message {
  --tone: var(--brass);
  display: grid;
  grid-template: minmax(0, 1fr) / auto 1fr auto;
  gap: 0.75rem;
  align-items: center;
  padding: 0.25rem 0.75rem;
  background: color-mix(in srgb, var(--tone) 9%, var(--bakelite));
  border: 1px solid color-mix(in srgb, var(--tone) 35%, #000);
  border-radius: 8px;
}

.message[data-tone=good] { --tone: var(--lamp) }
.message[data-tone=bad] { --tone: var(--fault) }
.message[data-tone=hint] { --tone: var(--hint) }
.message > :global(svg) { width: 1.4rem; height: 1.4rem; color: var(--tone) }

p { max-height: 100%; margin: 0; overflow-y: auto; font-size: 0.95rem; line-height: 1.33 }
strong { color: var(--tone) }
.actions { display: flex; gap: 0.4rem }

.mark {
  padding: 0.05rem 0.35rem;
  font-size: 0.85rem;
  font-weight: 700;
  color: var(--cord);
  white-space: nowrap;
  background: #0009;
  border-radius: 4px;
}

@media (max-width: 40rem) {
  .message { grid-template-columns: 1fr auto; gap: 0.5rem; padding-inline: 0.55rem }
  .message > :global(svg) { display: none }
  p, .mark { font-size: 0.82rem }
  .actions { flex-direction: column; gap: 0.2rem; align-items: end; max-height: 100% }
  .actions button { flex: 0 1 2rem; height: auto; min-height: 0 }
}
