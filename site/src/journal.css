.evening { position: absolute; inset: 0; display: grid; padding: 2vmin; overflow-y: auto }

.journal {
  display: grid;
  grid-template-columns: minmax(0, 1fr) 270px;
  gap: 26px;
  align-items: center;
  width: min(96%, 130vh + 340px);
  margin: auto;
  padding: 24px;
  border-radius: 20px;
  background: var(--paper);
  box-shadow: var(--lift);
  font-variant-numeric: tabular-nums;
  animation: appear 0.7s ease-out;
}

@keyframes appear { from { opacity: 0 } }

figure, p { margin: 0 }
#route { display: block; width: 100%; border-radius: 8px; outline: 1px solid #dccda4 }
h1 { font-size: 32px }
small { color: var(--faint-ink) }

figcaption {
  display: flex;
  flex-wrap: wrap;
  gap: 6px 14px;
  justify-content: center;
  align-items: center;
  margin-top: 10px;
  color: var(--faint-ink);
  font-size: 13px;
  text-align: center;
}

.large-map { width: 100%; max-width: none; height: 100%; max-height: none; margin: 0; padding: 0; border: 0; border-radius: 0 }
.close { position: absolute; top: 8px; right: 8px }

.notes { display: grid; gap: 24px }
.weights { display: grid; gap: 6px }

/* The lesser buttons share a row if they can, so that the footer covers less of the page. */
footer { display: flex; flex-wrap: wrap; gap: 6px 0 }
footer > * { width: 100% }
footer .ghost { flex: auto; width: auto }
footer .primary { min-height: 44px; font-size: 16px }

/* The buttons stay in view, or focusing one would scroll the heading away. */
footer { position: sticky; bottom: -2vmin; background: var(--paper) }

.weight { display: flex; justify-content: space-between }
.growth { position: relative; height: 10px; margin-bottom: 4px; overflow: hidden; border-radius: 5px; background: rgb(43 58 48 / 0.13) }
.growth > div { height: 100%; background: var(--leaf) }

/* This notch is the weight at which a chick can fly. */
.growth::after { content: ""; position: absolute; inset: 0 auto 0 50%; width: 2px; background: var(--ink) }

@media (orientation: portrait) {
  .journal { grid-template-columns: minmax(0, 1fr) }
}

@media (max-width: 700px), (max-height: 560px) {
  .journal { gap: 12px; width: 100%; padding: 14px; font-size: 13px }
  .notes { gap: 10px }
  h1 { font-size: 24px }
  footer .ghost { gap: 4px; padding-inline: 2px }
}

@media (max-height: 360px) {
  .journal { align-items: start; padding-block: 8px }
  .notes { gap: 5px }
  .weights { gap: 2px }
}
