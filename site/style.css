@import "stet/look";

@palette { color: #155e8c; gray: cool }

:root {
  --font-size: 14px;
  --hazard: #ffd23f;
  --power: #5eead4;
  --hull: light-dark(#1b2a3e, #24364e);
  --sea: light-dark(#2d86b5d9, #124a6be0);
  --sky-high: light-dark(#cfe7f7, #0a1424);
  --sky-low: light-dark(#f7f4ea, #1b2c44);
  --steel: light-dark(#d2553b, #b8503a);
  --lattice:
    linear-gradient(45deg, #0000 45%, var(--steel) 0 55%, #0000 0) 0 0 / 12px 12px,
    linear-gradient(-45deg, #0000 45%, var(--steel) 0 55%, #0000 0) 0 0 / 12px 12px;
  --slot-line: light-dark(#9db0c2, #43566e);

  /* The crane finds a slot from these, so the bay and the quay are laid out by them too. */
  --tier-height: 62px;
  --box-gap: 3px;
  --stack-gap: 4px;
  --headroom: 112px;
  --hull-height: 160px;
  --berth-gap: 20px;
}

@media (min-width: 1500px) and (min-height: 900px) {
  :root { --tier-height: 76px; --headroom: 128px }
}

@media screen {
  :root, body { background: light-dark(#eef2f6, #0b1119) }
}

/* Each port has a paint, which white text can be read on. Yellow is kept for containers that block. */
.port-0 { --paint: #566274 }
.port-1 { --paint: #c2471c }
.port-2 { --paint: #1f66b8 }
.port-3 { --paint: #1e7a4d }
.port-4 { --paint: #7b3f9e }
.port-5 { --paint: #b52e62 }
.port-6 { --paint: #0e7486 }
.port-7 { --paint: #7d5a1e }

.panel { padding: 14px 16px; border: 1px solid var(--border); border-radius: 10px; background: var(--card) }
.painted { padding: 1px 7px; border-radius: 3px; background: var(--paint); color: #fff; font-size: 12px; white-space: nowrap }
.hazard { padding: 0 6px; border-radius: 4px; background: var(--hazard); color: #111827; font-weight: 600 }

.buoy {
  position: relative;
  display: inline-flex;
  align-items: center;
  gap: 4px;
  padding: 0 9px;
  border-radius: 11px;
  background: var(--paint);
  color: #fff;
  font-size: 11px;
  font-weight: 700;
  line-height: 22px;
  print-color-adjust: exact;
}
