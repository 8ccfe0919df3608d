.port-fields { flex: 1; display: grid; grid-template-columns: minmax(0, 1fr) 5.5rem auto; gap: 6px }
.port-fields input { width: 100%; min-width: 0 }
