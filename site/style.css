@import "stet/look";

@palette { color: #4d46c8; gray: warm }

:root {
  --font-heading: "Iowan Old Style", "Palatino Linotype", Charter, Georgia, "Liberation Serif", serif;
  --font-size: 15px;
  --radius: 8px;
  --desk: light-dark(#f5f2eb, #131210);
}

html, body { background: var(--desk) }
h1, h2, h3, h4, p, ul, ol, dl { margin: 0 }
h2, h3 { font-family: var(--font-heading) }

.masthead {
  display: flex;
  flex-wrap: wrap;
  align-items: center;
  gap: 0 2rem;
  padding: 0 1.5rem;
  background: var(--card);
  border-bottom: 1px solid var(--border);

  h1 { display: flex; align-items: center; gap: .5rem; padding: .8rem 0; font-size: 1.2rem }
  h1 svg { color: var(--primary-text) }
  .tools { display: flex; gap: .15rem }
  [role=tablist] { flex: 1 1 20rem; align-self: stretch; min-width: 0; border: 0; box-shadow: none }
}

body { display: flex; flex-direction: column; min-height: 100dvh }
main { display: grid; flex: 1; grid-template: 1fr auto / minmax(0, 1fr) }

/* The summary sticks to the foot of the window, so whatever is scrolled to has to clear it. */
html { scroll-padding-block: 1rem 7rem }
.toasts { --toasts-inset: auto 1rem 6rem auto }

.workspace {
  display: grid;
  grid-template-columns: 24rem minmax(0, 1fr);
  align-items: start;
  gap: 1.25rem;
  max-width: 96rem;
  margin: auto;
  padding: 1.25rem 1.5rem;
}

.entry, .effects { display: grid; grid-template-columns: minmax(0, 1fr); gap: 1rem }

.holder h2 { font-size: 1.7rem; overflow-wrap: anywhere }

.panel {
  display: grid;
  grid-template-columns: minmax(0, 1fr);
  gap: .85rem;
  padding: 1rem 1.15rem 1.15rem;
  background: var(--card);
  border: 1px solid var(--border);
  border-radius: 12px;

  > header { display: flex; flex-wrap: wrap; align-items: baseline; justify-content: space-between; gap: .15rem 1rem }
  > header p { color: var(--muted-foreground); font-size: .9rem }
  h3 { font-size: 1.2rem }
}

.pair { display: grid; grid-template-columns: repeat(2, minmax(0, 1fr)); gap: .6rem }
.pair :is(input, select) { width: 100%; min-width: 0 }

dialog form { display: grid; gap: .9rem }
dialog h2 { font-size: 1.35rem }

.phrase { display: grid; min-width: 0; overflow-wrap: anywhere }
.phrase small { color: var(--muted-foreground); font-size: .82rem; font-weight: 400 }

/* An amendment's number, which looks the same wherever the amendment is mentioned. */
.pin {
  display: inline-grid;
  flex: none;
  place-items: center;
  min-width: 1.5rem;
  height: 1.5rem;
  border-radius: 1rem;
  background: var(--muted-foreground);
  color: var(--card);
  font-size: .78rem;
  font-weight: 700;

  &.new { padding: 0 .5rem; background: var(--primary); color: var(--primary-foreground) }
  &.undone { background: var(--card); color: var(--muted-foreground); outline: 1px dashed; text-decoration: line-through }
  &.conflict { background: var(--destructive-fill); color: var(--destructive-foreground) }
}

.figures {
  background: none;
  font-variant-numeric: tabular-nums;

  :is(table, thead, tr, th, td) { background: none }
  tr:has(.line-locked) td { color: var(--muted-foreground) }
  tr:has(.line-total) td { font-weight: 700 }
}

@media (min-width: 48rem) {
  .figures :is(th, td):not(:first-child) { width: 17% }
  .figures tr:has(.line-total) td { border-top: 1px solid var(--foreground) }
}

.difference {
  white-space: nowrap;

  &.extra { color: var(--warning); font-weight: 700 }
  &.refund { color: var(--success); font-weight: 700 }
  svg { display: inline; width: .8rem; height: .8rem; margin-right: .35rem; vertical-align: -.05rem }
}

@media (max-width: 62rem) {
  .masthead { padding: 0 .75rem }
  .workspace { grid-template-columns: minmax(0, 1fr); padding: 1rem .75rem }
}

@media print {
  html, body { background: none }
  :is(.masthead, main):has(~ .notice) { display: none }
}
