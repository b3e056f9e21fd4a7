.sharers { display: flex; flex-flow: row wrap; gap: .6rem 1rem }
.sharers label { gap: .35rem; margin: 0 }
