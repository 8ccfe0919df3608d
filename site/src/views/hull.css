.hull {
  position: relative;
  height: var(--hull-height);
  margin: 0 -8px;
  padding: 8px 8px 0;
  border-top: 5px solid #8493a5;
  border-radius: 0 0 56px 56px / 0 0 90px 90px;
  background: linear-gradient(var(--hull) calc(100% - 48px), #f1f5f9 0 calc(100% - 45px), #a3312a 0);
  color: #c4d0de;
  font-size: 11.5px;
  font-variant-numeric: tabular-nums;
}

b { color: #fff }
.gauges { display: grid; grid-template-columns: repeat(var(--stacks), minmax(0, 1fr)) }
.gauge { display: grid; margin: 0 var(--stack-gap); line-height: 15px; text-align: center; white-space: nowrap }
.name { font-size: 10px; letter-spacing: .06em; text-transform: uppercase }
.bar { height: 4px; margin-top: 3px; border-radius: 2px; background: #ffffff26 }
.fill { height: 100%; border-radius: 2px; background: #6ee7b7; transition: width .4s }
.near .fill { background: #fb923c }

.balance { display: flex; justify-content: center; gap: 16px; margin-top: 14px; padding: 0 16px }
.side-weight { flex: none; text-align: center; line-height: 15px }
.side-weight b { display: block; font-size: 13px }
.level { flex: 0 1 340px; display: grid; gap: 5px; padding-top: 3px; line-height: 15px; text-align: center }
.tube { position: relative; height: 7px; border-radius: 4px; background: linear-gradient(90deg, #f8717188 25%, #6ee7b7aa 0 75%, #f8717188 0) }
.needle { position: absolute; top: -4px; width: 5px; height: 15px; translate: -50%; border-radius: 2px; background: #fff; transition: left .4s }
.listing .verdict { color: #fca5a5; font-weight: 700 }

.sea {
  position: absolute;
  inset: auto -100vw -120px;
  height: 150px;
  border-top: 2px solid #ffffff70;
  background: var(--sea);
  pointer-events: none;
  transition: rotate .6s ease-out;
}
