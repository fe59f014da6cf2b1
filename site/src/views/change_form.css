.request {
  display: grid;
  gap: .4rem;
  margin: 0;
  padding: .8rem 1.15rem .9rem;
  border: 1px solid light-dark(#ecdcae, #4a3f22);
  border-radius: 12px;
  background: light-dark(#fdf5dc, #272214);

  figcaption { display: flex; align-items: center; gap: .4rem; margin: 0; color: var(--warning); font-size: .82rem }
  blockquote { margin: 0; padding: 0; border: 0; color: inherit; font: italic 1rem / 1.4 var(--font-heading) }
  button { justify-self: start; margin-top: .3rem }
}

#change-form { outline: 0 }

.taken-off {
  display: grid;
  padding: .5rem .75rem;
  border-radius: var(--radius);
  background: var(--secondary);
  font-size: .92rem;
  overflow-wrap: anywhere;

  del { color: var(--muted-foreground) }
}

.changes {
  display: grid;
  gap: .4rem;
  padding: 0;
  outline: 0;

  &:empty { display: none }

  li {
    display: flex;
    justify-content: space-between;
    gap: .5rem;
    margin: 0;
    padding: .5rem .4rem .5rem .75rem;
    border-radius: var(--radius);
    background: var(--selected);
  }

  li.misfit { background: var(--destructive-soft) }
  p { margin-top: .25rem; font-size: .88rem }
}
