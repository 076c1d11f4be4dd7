ol { position: relative; height: var(--clips-height); margin: 0; padding: 0; list-style: none }

.clip { container-type: inline-size; top: 3px; bottom: 5px }

.clip > div {
  position: absolute;
  inset: 0 1px;
  display: grid;
  align-content: space-between;
  padding: 5px min(6px, 8cqw) 3px;
  overflow: hidden;
  border-radius: 6px;
  background: #2b2d3a;
}

.clip[aria-current="true"] > div { background: #3d3880; box-shadow: inset 0 0 0 2px #a79dff }

span { overflow: hidden; font-size: 11px; text-overflow: ellipsis; white-space: nowrap }

@container (width < 44px) { span { opacity: 0 } }

.pinned > div { background: #4a3a17 }
.pinned[aria-current="true"] > div { background: #624a14; box-shadow: inset 0 0 0 2px var(--pin) }
.borrowed > div { background: repeating-linear-gradient(135deg, #4a3a17 0 4px, #2b2d3a 4px 8px) }

i {
  position: absolute;
  top: 3px;
  right: 3px;
  display: flex;
  padding: 2px;
  border-radius: 50%;
  background: var(--pin);
  color: black;
  font-size: 10px;
}

.has-gap { background: #ff8b7d }

.cut { position: absolute; bottom: 5px; width: 10px; height: 60px; margin-left: -5px; cursor: col-resize }
.cut:hover { border-inline: 3px solid transparent; background: var(--pin) padding-box }

/* A finger that means to scrub would too often land on a cut. */
@media (pointer: coarse) { .cut:not(.selected) { display: none } }
