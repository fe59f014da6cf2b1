.sheet { display: grid; gap: .9rem; font-size: .92rem }
header { display: flex; align-items: center; justify-content: space-between }
h3 { margin-bottom: .2rem; border-bottom: 1px solid var(--border); font-size: 1.05rem }
dl { display: block }
dl div { display: flex; justify-content: space-between }
dt { color: inherit; font-weight: 400 }
dd { margin: 0; font-variant-numeric: tabular-nums }
