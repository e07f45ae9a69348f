/* None of these takes up room, or the cards would shift as a scene is lifted. */
.below { position: absolute; inset: calc(100% + var(--card-gap) + 2px) 0 auto; }
.alone { position: relative; z-index: 1; margin: 0 calc(0.35rem + 1px); translate: 0 8px; }

/* The cards that lie beyond a setup or a payoff fade back. */
:global(.scene:has(~ .gap[data-fit]:not([data-fit="fits"])):not(:has(~ .limit))) { opacity: 0.4; }

.tag {
  position: absolute;
  top: -0.6rem;
  right: 0.4rem;
  z-index: 2;
  padding: 0 0.5rem;
  border-radius: 1rem;
  background: var(--foreground);
  color: var(--background);
  font-size: 0.72rem;
  font-weight: 600;
  line-height: 1.1rem;
  pointer-events: none;
}

.verdict[data-fit] { background: var(--destructive); }
.verdict[data-fit="fits"] { background: var(--success); }

.advice {
  position: fixed;
  inset: auto 1rem 1rem;
  z-index: 5;
  display: flex;
  justify-content: center;
  margin: 0;
  pointer-events: none;
}

.advice span {
  display: flex;
  align-items: center;
  gap: 0.5rem;
  padding: 0.5rem 1rem;
  border-radius: 1.2rem;
  background: var(--foreground);
  box-shadow: 0 4px 16px rgb(0 0 0 / 25%);
  color: var(--background);
}
