.new-friend { display: flex; flex-direction: row; gap: .5rem }
.new-friend input { flex: 1; min-width: 0 }

.friend { display: flex; align-items: center; gap: .4rem; padding: .15rem .5rem }
.friend input { flex: 1; min-width: 0; font-weight: 600 }
.friend input:not(:hover, :focus) { border-color: transparent; background: none; box-shadow: none }

.standing { color: var(--muted-foreground); font-variant-numeric: tabular-nums; white-space: nowrap }

.swatch {
  flex: none;
  width: 1.4rem;
  height: 1.4rem;
  border: 2px solid var(--yarn);
  border-radius: 50%;
  background: var(--tint);
}

section.details {
  grid-template-columns: minmax(0, 2fr) minmax(0, 1fr);
  padding-top: 1.1rem;
  border-top: 1px solid var(--border);
}
