.name { display: flex; align-items: center; gap: 0.375rem }
.input { white-space: nowrap }
input { width: 100%; min-width: 0 }
