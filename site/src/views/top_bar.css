h1 {
  display: flex;
  align-items: baseline;
  gap: .45rem;
  margin: 0;
  font-size: 1.7rem;
  white-space: nowrap;
}

h1 img { align-self: center; width: 1.25em; height: 1.25em }
h1 small { color: var(--muted-foreground); font-size: .7em; font-style: italic; font-weight: 400 }

.trip-title {
  margin: 0 0 0 .6rem;
  padding-left: 1rem;
  overflow: hidden;
  border-left: 1px solid var(--border);
  font-weight: 600;
  text-overflow: ellipsis;
  white-space: nowrap;
}

.top :global(button) { flex: none }

@media (width < 620px) {
  .top { gap: .1rem }
  h1 { font-size: 1.3rem }
}
