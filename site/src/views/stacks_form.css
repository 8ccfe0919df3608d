.ratings { display: grid; grid-template-columns: auto repeat(3, minmax(0, 1fr)); align-items: center; gap: 6px 10px }
.ratings b { font-size: 12.5px; font-weight: 500 }
.ratings input { width: 100%; min-width: 0 }
