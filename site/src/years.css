/* The padding leaves room for the stars and the focus ring, which the card's middle would clip. */
fieldset {
  display: grid;
  grid-template-columns: repeat(4, minmax(0, 1fr));
  gap: 4px;
  min-width: 0;
  margin: 0;
  padding: 7px 3px 3px;
  border: 0;
}

label {
  position: relative;
  display: grid;
  grid-template-columns: 1fr;
  gap: 0;
  justify-items: center;
  margin: 0;
  padding: 7px 0 5px;
  border: 1px solid #b9aa80;
  border-radius: 9px;
  font-size: 0.8em;
  line-height: 1.3;
  white-space: nowrap;
}

b { font: 700 1.25em/1.25 var(--font-heading) }

/* The radio button lies unseen over its whole tile. */
input { position: absolute; inset: 0; width: 100%; height: 100%; margin: 0; border-radius: 0; opacity: 0 }

label:has(:checked) { border-color: var(--ink); color: var(--paper); background: var(--ink) }
label:has(:disabled) { border-style: dashed; color: var(--faint-ink) }
label:has(:focus-visible) { outline: 2px solid var(--leaf); outline-offset: 1px }

.star { position: absolute; top: -8px; right: 0; display: grid; color: var(--ink) }
.star :global(svg) { width: 16px; height: 16px; fill: var(--nectar) }
