.passage { display: flex; flex-wrap: wrap; gap: 6px; padding-block: 10px }
button { flex: 1 1 auto; max-width: 100%; height: auto; white-space: normal; overflow-wrap: anywhere }
