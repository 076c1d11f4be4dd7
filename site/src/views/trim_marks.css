.trims { position: absolute; inset: 0; z-index: 2; margin: 0; padding: 0; list-style: none; pointer-events: none }

.trim {
  container-type: inline-size;
  inset-block: 0;
  min-width: 2px;
  background: repeating-linear-gradient(135deg, #ff8b7d40 0 2px, transparent 2px 9px), #0b0b1066;
  box-shadow: inset 1px 0 #ff8b7d, inset -1px 0 #ff8b7d;
}

.trim[aria-current="true"] { box-shadow: inset 0 0 0 2px #ff8b7d }

span {
  display: block;
  margin-top: var(--ruler-height);
  color: #ffc4bc;
  font-size: 11px;
  line-height: var(--clips-height);
  text-align: center;
}

/* Each is mostly outside its trim, so that both ends of a short one can be grabbed. */
.handle { position: absolute; bottom: 5px; width: 10px; height: 60px; margin-left: -3px; cursor: col-resize }
.handle.first { margin-left: -7px }
.handle::after { content: ""; position: absolute; inset: 18px 3px; border-radius: 2px; background: #ff8b7d }
.handle:hover::after { inset-block: 0 }

@container (width < 56px) { span { display: none } }
