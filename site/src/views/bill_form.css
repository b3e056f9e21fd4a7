/* Only the fields scroll, so the buttons stay in view, with the line that says if it can be saved. */
:global(.bill-dialog[open]) { display: flex; flex-direction: column; padding: 0 0 1.5rem }
form { display: flex; flex-direction: column; gap: .75rem; min-height: 0 }
form > :global(*) { padding-inline: 1.5rem }
form > :global(footer) { padding-top: 0; border-top: 0 }

.fields {
  display: grid;
  grid-template-columns: minmax(0, 1fr);
  gap: .75rem;
  padding-block: 1.5rem .75rem;
  border-bottom: 1px solid var(--border);
  overflow-y: auto;
  scroll-padding-block: .75rem;
}

.sharers { display: grid; grid-template-columns: minmax(0, 1fr); gap: .25rem; min-width: 0 }
.ways { display: flex; width: 100% }
.ways button { flex: 1 }

.sharer { display: flex; align-items: center; gap: .5rem; min-height: 2rem }

.sharer label {
  display: flex;
  flex: 1;
  align-items: center;
  gap: .35rem;
  min-width: 0;
  margin: 0;
}

.sharer :global(.name) { overflow: hidden; text-overflow: ellipsis; white-space: nowrap }
.sharer input { flex: none }
.sharer .amount { min-width: 4.5rem; text-align: end }
.parts { width: 3.5rem; text-align: end }
.own-amount { width: 6rem; text-align: end }
