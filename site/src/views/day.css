header { display: flex; gap: .6rem; align-items: center; justify-content: space-between; margin: 0 }
h2 { min-width: 0; margin: 0 }
p, button { overflow-wrap: anywhere }
footer button { max-width: 100%; white-space: normal }
.unit { max-width: 50%; overflow: hidden; text-overflow: ellipsis; white-space: nowrap }
