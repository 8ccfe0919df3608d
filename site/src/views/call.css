.call { flex: 999 1 calc(var(--scene-width) + 2px); min-width: 0; padding: 0; overflow: hidden }
.at-port { margin: 0; padding: 0 }
header { display: flex; flex-wrap: wrap; align-items: center; gap: 8px 12px; padding: 8px 10px 8px 16px }
hgroup { flex: 1 1 270px; display: block; min-width: 0 }
h2 { font-size: 17px; line-height: 22px }
hgroup p { margin: 0; font-size: 12.5px; line-height: 17px }
.berth { position: relative }
