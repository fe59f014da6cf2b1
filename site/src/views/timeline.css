.panel { --names: 9.5rem }

.chart { position: relative; display: grid; gap: 3px; margin-right: .9rem; overflow-y: clip }
.line { display: grid; grid-template-columns: var(--names) minmax(0, 1fr); align-items: center }
.track { position: relative; height: 1.35rem }
.track > * { position: absolute }

.name {
  display: flex;
  align-items: center;
  gap: .4rem;
  padding-right: .5rem;
  color: var(--muted-foreground);
  font-size: .82rem;

  span { overflow: hidden; color: var(--foreground); text-overflow: ellipsis; white-space: nowrap }
  small { flex: none; max-width: 50%; overflow: hidden; font-size: .68rem; text-overflow: ellipsis }
}

.months span {
  border-left: 1px solid var(--border);
  color: var(--muted-foreground);
  font-size: .75rem;
  text-indent: .3rem;
}

/* A post's line runs down the whole chart, which cuts it off at its foot. */
.post { width: 0; height: 200rem; border-left: 1px dashed var(--input); pointer-events: none }
.post.new { z-index: 1; border-left: 2px solid var(--ring) }
.post.conflict { border-left-color: var(--destructive) }
.post .pin { position: absolute; z-index: 2; translate: -50%; pointer-events: auto }

.rates { height: 92px; margin-bottom: .4rem }

.bar {
  bottom: 0;
  display: flex;
  flex-direction: column;
  padding-right: 1px;
  container-type: inline-size;

  span { position: absolute; inset: auto 0 .1rem; font-size: .75rem; font-variant-numeric: tabular-nums; text-align: center; white-space: nowrap }
  i { transition: height .2s }
}

.span {
  height: 100%;
  border-right: 1px solid var(--card);
  border-radius: 4px;
  container-type: inline-size;
  font-size: .75rem;
  line-height: 1.35rem;

  span { display: block; overflow: hidden; padding: 0 .45rem; text-overflow: ellipsis; white-space: nowrap }
}

@container (max-width: 3.7rem) {
  .bar span, .span span { visibility: hidden }
}

.same { background: var(--accent) }
.added, .changed { background: var(--primary); color: var(--primary-foreground) }
.extra { background: light-dark(#f3b64d, #c98a1e) }

.refund {
  background: repeating-linear-gradient(135deg, var(--success-mark) 0 2px, var(--success-soft) 2px 6px);
}

.removed {
  background: repeating-linear-gradient(135deg, var(--secondary) 0 3px, transparent 3px 7px);
  box-shadow: inset 0 0 0 1px var(--input);
  color: var(--muted-foreground);
  text-decoration: line-through;
}

.overlay { position: absolute; inset: 3.3rem 0 0 var(--names); pointer-events: none }
.past { height: 100%; background: color-mix(in srgb, var(--foreground) 7%, transparent) }

/* The slider overhangs by half its thumb, so that the thumb's middle is on the day. */
input[type=range] {
  width: calc(100% + 16px - 100% / 365);
  max-width: none;
  height: 1.6rem;
  margin: 0 -8px;
  cursor: ew-resize;

  &.unset { filter: grayscale(1) }
}

.legend {
  display: flex;
  flex-wrap: wrap;
  gap: .2rem .9rem;
  padding: 0;
  color: var(--muted-foreground);
  font-size: .8rem;

  li { display: flex; align-items: center; gap: .35rem; margin: 0 }
  i { width: .8rem; height: .8rem; border-radius: 3px }
}

/* On a phone the names go above their tracks, so that the whole year fits. */
@media (max-width: 40rem) {
  .panel { --names: 0px }
  .chart { margin-inline: .5rem }
  .line { grid-template-columns: minmax(0, 1fr) }
  .line:has(.pins) .name { display: none }
  .lane .name { margin-top: .15rem }
  .months span { font-size: .62rem; text-indent: 1px }
  .overlay { top: 4.7rem }
  .post:not(.new) { height: 8.5rem }
}
