/* A gap fills all that's between two cards, from their 1px borders out to the column's sides. It
   takes up no room, or the cards would shift as a scene is lifted. */
.gap {
  position: absolute;
  inset: auto calc(-0.35rem - 1px) calc(100% + 1px);
  height: var(--card-gap);
  cursor: pointer;
}

.gap[data-fit]::after {
  content: "";
  position: absolute;
  inset: auto 0.9rem 2.5px;
  box-sizing: border-box;
  height: 3px;
  border-radius: 2px;
}

.gap[data-fit="fits"]::after { background: var(--success-mark); opacity: 0.75; }

.gap[data-fit]:not([data-fit="fits"])::after {
  border-bottom: 2px dotted var(--destructive);
  opacity: 0.55;
}
