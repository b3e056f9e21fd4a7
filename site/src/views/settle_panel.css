.stuck {
  padding: .9rem 1rem;
  border: 1px solid var(--trouble);
  border-radius: var(--radius);
  background: var(--trouble-tint);
}

.stuck h2 { color: var(--trouble) }
.stuck ul { margin: 0; padding-left: 1.1rem; font-weight: 600 }
.stuck p { margin: 0 }

/* Each starts at its label's width, so the row wraps before a label does. */
.stuck .actions button {
  flex-basis: auto;
  height: auto;
  border: 1px solid var(--trouble);
  background: var(--card);
  white-space: normal;
}

.done {
  padding: .5rem .8rem;
  border-radius: var(--radius);
  background: var(--primary);
  color: var(--primary-foreground);
  font-weight: 600;
}

.payment { color: inherit; opacity: 1 }
.payment input { flex: none; width: 1.2rem; height: 1.2rem; margin: 0 }
.payment:has(:checked) .amount { color: var(--muted-foreground); text-decoration: line-through }

/* The button is outside the label, whose presses tick. Its room under the amount is kept once it has
   gone, so that a tick doesn't move the next row under the finger. */
.payment-row { --button-height: 1.625rem; position: relative }
.payment { align-items: start }

.payment .amount {
  min-width: 4.5rem;
  padding-bottom: calc(var(--button-height) + .2rem);
  text-align: end;
}

.part-paid {
  position: absolute;
  inset-block-start: 2.1rem;
  inset-inline-end: 2.3rem;
  height: var(--button-height);
  min-height: 0;
  padding-inline: .5rem;
  font-size: .75rem;
}

@media (pointer: coarse) {
  .payment-row { --button-height: 2.25rem }
}

.turn {
  flex: none;
  width: 1.1em;
  white-space: nowrap;
  color: var(--muted-foreground);
  font: italic 1.3rem var(--font-heading);
  text-align: center;
}

.balances :global(:is(th, td)) {
  height: auto;
  padding: .35rem .4rem;
  font-size: .8rem;
  white-space: nowrap;
}

.balances :global(:is(th, td):first-child) { text-align: start }

.balances :global(.name) {
  display: inline-block;
  max-width: 6em;
  overflow: hidden;
  text-overflow: ellipsis;
  vertical-align: middle;
}

.leftover { color: var(--trouble); font-weight: 700 }

@media (width < 620px) {
  .balances :global(:is(th, td)) { padding-inline: .2rem; font-size: .75rem }
}
