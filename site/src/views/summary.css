.summary {
  position: sticky;
  bottom: 0;
  z-index: 5;
  display: flex;
  align-items: center;
  gap: 1rem;
  min-height: 4.2rem;
  padding: .5rem 1.5rem;
  border-top: 1px solid var(--border);
  background: var(--card);
  box-shadow: 0 -6px 20px rgb(0 0 0 / 6%);

  p { flex: 1; color: var(--muted-foreground); text-align: right }
  button { flex: none }
}

dl { display: flex; gap: 2rem }
dl > div { display: block }
dt { color: var(--muted-foreground); font-size: .78rem; font-weight: 400 }
dd { margin: 0; font-size: 1.25rem; font-variant-numeric: tabular-nums }

.adjustment { padding-left: 2rem; border-left: 1px solid var(--border) }
.adjustment dd { font-weight: 700 }
.extra dd { color: var(--warning) }
.refund dd { color: var(--success) }
.provisional dd { color: var(--muted-foreground) }

@media (max-width: 48rem) {
  .summary { justify-content: space-between; padding-inline: .75rem }
  .summary p { font-size: .85rem; text-align: left }
  .summary:has(dl) button:enabled { margin-left: auto }
  .summary:has(dl):has(button:enabled) p, dl > :not(.adjustment) { display: none }
  .adjustment { padding: 0; border: 0 }
}
