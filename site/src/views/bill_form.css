form { gap: .75rem }
.sharers { display: grid; grid-template-columns: minmax(0, 1fr); gap: .25rem; min-width: 0 }
.ways { display: flex; width: 100% }
.ways button { flex: 1 }

.sharer { display: flex; align-items: center; gap: .5rem; min-height: 2rem }

.sharer label {
  display: flex;
  flex: 1;
  align-items: center;
  gap: .35rem;
  min-width: 0;
  margin: 0;
}

.sharer :global(.name) { overflow: hidden; text-overflow: ellipsis; white-space: nowrap }
.sharer input { flex: none }
.sharer .amount { min-width: 4.5rem; text-align: end }
.parts { width: 3.5rem; text-align: end }
.own-amount { width: 6rem; text-align: end }
