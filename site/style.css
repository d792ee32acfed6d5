@import "stet/look";

@palette { color: #17705a; gray: warm }

:root {
  color-scheme: light;
  --font-heading: "Iowan Old Style", "Palatino Linotype", Palatino, Georgia, serif;
  --radius: 12px;
  --paper: #fbf5e4;
  --ink: #2b3a30;
  --faint-ink: #5d6657;
  --nectar: #f2b01e;
  --ember: #cf5530;
  --leaf: #2c8a66;
  --lift: 0 4px 22px rgb(24 44 32 / 0.22);
}

main {
  position: fixed;
  inset: 0;
  overflow: hidden;
  outline: none;
  color: var(--ink);
  background: #b9d3a8;
}

dialog { background: var(--paper) }
dialog h2 { font: 700 24px var(--font-heading) }

/* A card that stands beside the nest, or below it on a tall screen. */
.story {
  position: absolute;
  top: 50%;
  left: clamp(12px, 4vw, 90px);
  translate: 0 -50%;
  display: grid;
  grid-template: auto minmax(0, 1fr) auto / minmax(0, 1fr);
  gap: 16px;
  width: clamp(280px, 46vw, 410px);
  max-height: calc(100% - 20px);
  padding: 32px;
  border-radius: 20px;
  background: var(--paper);
  box-shadow: var(--lift);
  font-size: 16px;
}

/* A shadow shows that there's more below, until the paper at the end scrolls over it. */
.story-text {
  display: grid;
  grid-template-columns: minmax(0, 1fr);
  grid-auto-rows: max-content;
  gap: inherit;
  overflow-y: auto;
  scrollbar-width: thin;
  container-type: inline-size;
  background:
    linear-gradient(transparent, var(--paper) 60%) bottom / 100% 30px no-repeat local,
    radial-gradient(farthest-side at bottom, rgb(43 58 48 / 0.3), transparent) bottom / 100% 10px no-repeat;
}

.story > *, .story-text > * { margin: 0 }
.story h1 { margin: 0; font-size: 42px; line-height: 1.05 }
#year { margin: 0; color: var(--faint-ink); font-size: 0.8em; font-weight: 700; letter-spacing: 0.08em }
.story .primary { min-height: 46px; font-size: 17px }

.story :is(th, td) { height: auto; padding-block: 3px }
.story :is(table, tr, th, td) { background: none }
#fates > span { display: block }

@container (max-width: 340px) {
  .story :is(th, td) { padding-inline: 4px; font-size: 12px }
}

.instructions {
  display: grid;
  gap: 6px;
  margin: 0;
  padding-left: 18px;
  color: var(--faint-ink);
  font-size: 14px;
}

.instructions li { margin: 0 }
.instructions b { color: var(--ink) }
.badge-icon { display: inline-block; width: 1.2em; margin-right: 0.3em; vertical-align: -0.22em }

@media (pointer: coarse) { .for-mouse { display: none } }
@media not (pointer: coarse) { .for-touch { display: none } }

@media (orientation: portrait) {
  .story { inset: auto 10px 10px; translate: none; width: auto; max-height: 62% }
}

@media (max-width: 700px), (max-height: 560px) {
  .story { gap: 10px; padding: 18px; font-size: 14px }
  .story h1 { font-size: 25px }
}
