/* The pointer steers right through these. */
.gauges {
  position: absolute;
  inset: 12px 12px auto;
  display: grid;
  grid-template: "nectar daylight chicks" / 1fr auto 1fr;
  gap: 6px;
  align-items: start;
  font-size: 14px;
  font-variant-numeric: tabular-nums;
  pointer-events: none;
}

p { margin: 0 }
b { font: 700 1.12em var(--font-heading) }

.panel {
  padding: 8px 14px;
  border-radius: var(--radius);
  background: rgb(251 245 228 / 0.92);
  box-shadow: var(--lift);
}

section { display: grid; gap: 3px; width: min(100%, 225px) }
.nectar { grid-area: nectar; --fill: var(--nectar) }
.chicks { grid-area: chicks; justify-self: end; padding-bottom: 13px; --fill: var(--ember) }
.daylight { grid-area: daylight; justify-self: center }
.daylight.late { color: white; background: #a83c1d }

.reading { display: flex; justify-content: space-between; align-items: baseline }
.tally { display: grid; grid-template-columns: 1fr 1fr; color: var(--faint-ink); font-size: 12px }
.bar { height: 8px; overflow: hidden; border-radius: 4px; background: rgb(43 58 48 / 0.13) }
.bar > div { height: 100%; background: var(--fill); transition: width 0.12s linear }

/* A short screen shows the whole garden, so the gauges keep to its corners. */
@media (max-height: 500px) {
  .gauges { inset: 6px 6px auto }
  section { width: min(100%, 160px) }
}

@media (max-width: 700px) and (orientation: portrait), (max-width: 500px) {
  .gauges {
    inset: 8px 8px auto;
    grid-template: "nectar chicks" "daylight daylight" / 1fr 1fr;
    align-items: stretch;
  }
  section { width: 100% }
}

@media (max-width: 700px), (max-height: 500px) {
  .gauges { font-size: 12px }
  .panel { padding-inline: 10px }
  .daylight { padding-block: 3px }
  .tally { font-size: 11px }
}

.advice {
  position: absolute;
  inset: auto 64px 14px;
  width: fit-content;
  margin-inline: auto;
  font-size: clamp(13px, 2.2vmin, 17px);
  text-align: center;
  pointer-events: none;
  transition: background 0.2s;
}

.advice-sipping { background: #ffe08a }
.advice-raise, .advice-lower, .advice-tired { background: #ffd2c0 }
