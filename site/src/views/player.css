.controls { display: flex; flex: 0 1 26rem; align-items: center; gap: .25rem; min-width: 0 }
.controls button { flex: none }
#play { width: 6.2rem }

.timeline {
  position: relative;
  display: flex;
  flex: 1;
  align-items: end;
  height: 2.4rem;
  border-radius: 3px;
}

.timeline:has(:focus-visible) { outline: 2px solid var(--primary); outline-offset: 3px }

.timeline span {
  flex: 1;
  min-height: 2px;
  border-radius: 3px 3px 0 0;
  background: var(--road);
  scale: .8 1;
  transition: background .3s;
}

.timeline .reached { background: var(--primary) }

.timeline input {
  position: absolute;
  inset: 0;
  width: 100%;
  height: 100%;
  margin: 0;
  opacity: 0;
  cursor: pointer;
}

.arrow-count {
  min-width: 4.6em;
  font-variant-numeric: tabular-nums;
  font-weight: 600;
  text-align: end;
  white-space: nowrap;
}

@media (width < 1200px) {
  .controls { flex-basis: 100%; order: -1 }
}
