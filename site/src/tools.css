.tools { display: flex; gap: 0.4rem; align-items: center }
small { flex: 1; padding-left: 0.4rem; color: var(--faded) }

@media (hover: none), (max-width: 40rem) {
  small { visibility: hidden; width: 0; height: 0; padding: 0 }
}
