.sharers { display: flex; flex-flow: row wrap; gap: .6rem 1rem }
.sharers label { display: flex; align-items: center; gap: .35rem; margin: 0 }
