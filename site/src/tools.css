.tools { display: flex; gap: 0.4rem; align-items: center }
small { flex: 1; padding-left: 0.4rem; color: var(--faded) }

@media (hover: none), (max-width: 40rem) {
  small { visibility: hidden; width: 0; height: 0; padding: 0 }
}

@media (max-width: 30rem) {
  .tools { gap: 0 }
  button { padding-inline: 0.5rem; font-size: 0.9rem }
  button.icon { flex: 0 1 2.4rem; min-width: 0; padding: 0 }
}
