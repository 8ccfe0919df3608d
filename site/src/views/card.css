.box {
  position: relative;
  display: flex;
  flex-direction: column;
  width: 100%;
  height: calc(var(--tier-height) - var(--box-gap));
  padding: 4px 7px 0;
  overflow: hidden;
  border-radius: 3px;
  color: #fff;
  /* The board sizes its stacks by counting characters, so they all have to be equally wide. */
  font-family: ui-monospace, monospace;
  font-size: 12px;
  line-height: 18px;
  white-space: nowrap;
  /* The stripes are the corrugated steel. */
  background: repeating-linear-gradient(90deg, #0000 0 6px, #00000017 6px 9px, #ffffff10 9px 10px) var(--paint);
  box-shadow: inset 0 0 0 2px #00000030, 0 1px 2px #0004;
  user-select: none;
}

.line { display: flex; align-items: center; justify-content: space-between; gap: 3px }
.shipped { display: flex; flex: none; font-size: 11px }
.code { margin-right: auto; overflow: hidden; text-overflow: ellipsis; font-size: 11px; font-weight: 600; letter-spacing: .02em }
.trip small { font-size: 9.5px; color: inherit }
.trip b { font-size: 13px; font-weight: 800 }
.weight { font-size: 11px; font-variant-numeric: tabular-nums }

.reefer {
  display: grid;
  flex: none;
  place-items: center;
  width: 16px;
  height: 16px;
  border-radius: 50%;
  background: #fff;
  color: #0369a1;
  font-size: 11px;
}

.flag {
  margin: auto -7px 0;
  padding: 0 7px;
  overflow: hidden;
  background: #111827b8;
  color: var(--hazard);
  font-size: 10.5px;
  font-weight: 700;
  line-height: 17px;
  text-overflow: ellipsis;
}

.flag.buried { color: #fff }
.blocking { box-shadow: inset 0 0 0 3px var(--hazard), 0 1px 2px #0004 }

.blocking .flag {
  background: repeating-linear-gradient(-45deg, #111827 0 4px, #0000 4px 8px) right / 18px 100% no-repeat var(--hazard);
  color: #111827;
}

/* While a suggestion is pointed at, all the other cards fade. */
:global(.scene):has(.highlighted) .box:not(.highlighted) { opacity: .35; transition: opacity .15s }
