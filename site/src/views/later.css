.amendment {
  display: grid;
  grid-template-columns: auto minmax(0, 1fr);
  gap: .35rem .7rem;
  padding-top: .8rem;
  border-top: 1px solid var(--border);

  > :not(.pin) { grid-column: 2 }
  > header { display: flex; flex-wrap: wrap; align-items: center; gap: .1rem .6rem }
  h4 { font-size: 1rem; overflow-wrap: anywhere }
  .badge { margin-left: auto }
}

.kept { display: flex; align-items: center; gap: .5rem; overflow-wrap: anywhere }

.clash {
  display: grid;
  grid-template-columns: auto minmax(0, 1fr);
  gap: .6rem .5rem;
  margin-top: .15rem;
  padding: .7rem .8rem .8rem;
  border-radius: var(--radius);
  background: var(--secondary);
  overflow-wrap: anywhere;

  > :global(svg) { margin-top: .2rem; color: var(--primary-text) }
  &.open { background: var(--destructive-soft) }
  &.open > :global(svg) { color: var(--destructive) }
}

.choices {
  display: grid;
  grid-column: 1 / -1;
  grid-template-columns: repeat(auto-fit, minmax(min(14rem, 100%), 1fr));
  gap: .5rem;

  label {
    display: flex;
    align-items: start;
    gap: .55rem;
    padding: .55rem .7rem;
    border: 1px solid var(--border);
    border-radius: var(--radius);
    background: var(--card);
    font-size: .92rem;
    font-weight: 400;
    cursor: pointer;
  }

  label:hover { border-color: var(--input) }
  label:has(:checked) { border-color: var(--ring); box-shadow: 0 0 0 1px var(--ring) }
  input { flex: none; margin-top: .15rem }
  .warning { display: block; margin-top: .25rem; color: var(--warning); font-size: .82rem }
}
