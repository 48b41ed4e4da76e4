div { display: flex; flex-wrap: wrap; gap: .5rem; align-items: center }
p { flex: 1 1 22rem; margin: 0 }
