// The figures that stay on the screen while she flies.
import ./game
import ./rules/brood { Name, max_hunger }
import ./rules/day
import ./rules/ledger { crop_size }
import ./rules/year { is_dry }

pub view Gauges() {
  <div class="gauges">
    <Nectar/>
    <Daylight/>
    <section class="panel chicks" aria-label="The chicks">
      for name in Name.all { <Appetite name={name}/> }
    </section>
  </div>
  <p class="panel advice advice-{game.advice.name}" id="advice" role="status">
    {game.advice.words}
  </p>
}

view Nectar() {
  live ledger = game.today.ledger

  <section class="panel nectar" aria-label="Nectar">
    <p class="reading" id="carried">
      <b>"Carrying "</b><span>"{@ledger.carried} of {crop_size}"</span>
    </p>
    <Bar value={@ledger.carried} limit={crop_size}/>
    <p class="tally" id="tally">
      <span>"{@ledger.at_dawn} at dawn "</span>
      <span>"+ {@ledger.sipped} sipped "</span>
      <span>"− {@ledger.burned} burned "</span>
      <span>"− {@ledger.fed} fed"</span>
    </p>
    if is_dry(game.today.world.year) {
      <p class="reading" id="pollen">
        <b>"Pollen "</b><span>{game.today.world.pollen_kind()?.label else "none"}</span>
      </p>
    }
  </section>
}

view Daylight() {
  live seconds = (day.length_ms - game.today.elapsed_ms).ceil_div(1000)

  <p class="panel daylight" class.late={@seconds <= 10} role="timer">
    <b>"Day {game.today.number}"</b>
    " · dusk in {@seconds / 60}:{(@seconds % 60).zero_pad(2)}"
  </p>
}

view Appetite(name: Name) {
  live chick = game.today.brood.chick(name)

  <p class="reading" id="chick-{name.name}">
    <span><b>{name.label}</b>" {@chick.grams().to_fixed(2)} g "</span>
    <span>"hunger {@chick.hunger}"</span>
  </p>
  <Bar value={@chick.hunger} limit={max_hunger}/>
}

view Bar(value: Int, limit: Int) {
  <div class="bar"><div style.width="{value * 100 / limit}%"></div></div>
}
