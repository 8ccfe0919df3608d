.call { min-width: 0; padding: 0; overflow: hidden }
.at-port { margin: 0; padding: 0 }
header { display: flex; flex-wrap: wrap; align-items: center; gap: 8px 12px; padding: 10px 16px }
h2 { margin: 0 auto 0 0; font-size: 1.15rem }
.berth { position: relative }
