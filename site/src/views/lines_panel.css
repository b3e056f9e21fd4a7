.partners {
  display: grid;
  grid-template-columns: 4.8rem minmax(0, 1fr);
  align-items: center;
  gap: .4rem;
}

.partners :global(input) { flex: 1 1 3rem; width: 3rem; min-width: 0 }
