.notice { width: 46rem; padding: 0 }

.letter {
  display: grid;
  grid-template-columns: minmax(0, 1fr);
  gap: .7rem;
  padding: clamp(1rem, 4vw, 2.25rem);
  outline: 0;
  overflow-wrap: anywhere;

  > header { display: flex; align-items: center; justify-content: space-between; gap: 1rem }
  h2 { font-size: 1.8rem }
  h3 { margin-top: .8rem; font-size: 1.15rem }
  h4 { color: var(--muted-foreground); font-size: .85rem }
  ul { display: grid; gap: .45rem; padding: 0; list-style: none }
  li { margin: 0 }
}

.stamp {
  padding: .1rem .7rem;
  border: 3px double;
  border-radius: 6px;
  color: var(--muted-foreground);
  font-weight: 700;
  letter-spacing: .14em;
  text-transform: uppercase;
  white-space: nowrap;
  rotate: -5deg;

  &.issued { color: var(--primary-text); animation: stamp .25s ease-in }
}

@keyframes stamp {
  from { opacity: 0; scale: 1.8 }
}

.facts {
  display: flex;
  flex-wrap: wrap;
  gap: .5rem 2.25rem;
  padding: .8rem 0 .4rem;
  border-top: 1px solid var(--foreground);

  div { display: block }
  dt { color: var(--muted-foreground); font-size: .78rem; font-weight: 400 }
  dd { margin: 0 }
}

.amount {
  padding: .9rem 1.1rem;
  border-radius: var(--radius);
  background: var(--secondary);

  strong { font-family: var(--font-heading); font-size: 1.6rem }
  &.extra { background: var(--warning-soft) }
  &.refund { background: var(--success-soft) }
}

.later li { display: grid; grid-template-columns: 3.6rem minmax(0, 1fr) auto; align-items: start; gap: .5rem }
.why { color: var(--muted-foreground); font-size: .85rem }

footer {
  position: sticky;
  bottom: 0;
  z-index: 5;
  display: flex;
  justify-content: end;
  gap: .5rem;
  margin: 0;
  padding: .75rem 1.25rem;
  border-top: 1px solid var(--border);
  background: var(--popover);
}

@media print {
  .notice { width: min(46rem, 100%) }
  footer { display: none }
  /* The tables stick out a little on each side of the text. */
  .letter { padding: .75rem .75rem 0 }
  h3, h4 { break-after: avoid }
}
