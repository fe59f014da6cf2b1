.panel { gap: .6rem; outline: 0 }

.heading {
  display: flex;
  align-items: baseline;
  justify-content: space-between;
  padding-top: .6rem;
  border-top: 1px solid var(--border);

  h4 { color: var(--muted-foreground); font-size: .75rem; letter-spacing: .06em; text-transform: uppercase }
}

.vehicle { display: grid; gap: .35rem; margin-bottom: .3rem }
.item { display: flex; align-items: center; gap: .3rem }
.item :global(.phrase) { flex: 1 }
.item select { flex: none; width: auto }
