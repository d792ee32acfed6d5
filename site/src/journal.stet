// The page that ends each day, with her route and the day's accounts.
import browser
import icons { Icon }
import extra/zoomable { Zoom, Zoomable }
import widgets/dialog
import ./accounts { Accounts }
import ./game
import ./paint/badges { BadgeIcon }
import ./paint/map
import ./rules/brood { Name, grams_after, sips_to_fledge, sips_to_thrive }
import ./rules/copies { Missed }
import ./rules/day
import ./rules/garden
import ./rules/year { is_dry }
import ./this_tab
import ./touches

// The route is drawn this many times faster than she flew it.
const replay_speed = 20.0

// The enlarged map opens at least this many pixels wide, which makes its numbers 14 high.
const readable_width = 960.0

table notice_of(missed: Missed) -> Str {
  :starting_over => "Another tab has started a new season, so this day can’t be kept. She’ll wake in that one."
  :flying_again  => "Another tab has given up a flight. The season will go on from that dawn."
  :saved_day     => "Another tab has saved a day. The season will go on from that one."
}

fn draw_route(canvas: HTMLCanvasElement) {
  pen = canvas.get_context("2d") else return
  map.paint_page(pen, game.today)
  began = await Window.next_frame()
  var drawn_ms = 0
  while drawn_ms < day.length_ms {
    due_ms = (((await Window.next_frame()) - began) * replay_speed).to_int_clamped()
    map.ink_route(pen, game.today, drawn_ms, due_ms)
    drawn_ms = due_ms
  }
}

fn draw_whole_route(canvas: HTMLCanvasElement) {
  pen = canvas.get_context("2d") else return
  map.paint_page(pen, game.today)
  map.ink_route(pen, game.today, 0, day.length_ms)
}

// This paints a copy of its own, since the one on the screen may be half drawn.
action save_picture() {
  skip if running

  canvas = document.create_element("canvas")
  canvas.width = garden.width
  canvas.height = garden.height
  draw_whole_route(canvas)
  name = "route-day-{game.today.number}.png"
  picture = (await canvas.blob("image/png")) else return
  Files.download(File([picture], name))
}

action ask_to_fly_again() {
  skip if running

  var detail = "This flight will be given up, and she’ll wake just as she did this morning."
  if this_tab.season.is_over() {
    detail.add(" Any best, star or new year that it earned is kept.")
  }

  if await dialog.confirm(
    "Fly day {game.today.number} again?",
    detail: detail,
    accept: "Fly it again",
    is_destructive: true,
  ) {
    game.fly_again()
  }

  if game.phase == :dusk { Window.focus("sleep") }
}

pub view Journal() {
  var is_enlarged = false
  live route = game.today.route
  live year = game.today.world.year
  live pollinated = game.today.world.pollinated().size
  live summary = "{@route.dockings().size.with_noun("docking", "dockings")} and {@route.meal_count().with_noun("meal", "meals")}"

  <div class="evening" on.mount={touches.ignore_early_ones()}>
    <article class="journal">
      <figure>
        <canvas
          id="route"
          width="1920"
          height="1200"
          role="img"
          aria-label="Her route in year {@year}, with {@summary}"
          on.mount={await draw_route(element)}
        ></canvas>
        <figcaption>
          <span>"Dockings are numbered in order. The line swells to gold as her crop fills."</span>
          <button on.click={@is_enlarged = true}>
            <Icon name={icons.zoom_in}/>"Enlarge the map"
          </button>
        </figcaption>
      </figure>
      <div class="notes">
        <hgroup>
          <h1>"Dusk, day {game.today.number}"</h1>
          <p id="summary">{@summary}</p>
          if is_dry(@year) {
            <p id="pollinated">
              <BadgeIcon badge={:pollinated}/>
              "{@pollinated.with_noun("flower", "flowers")} pollinated"
            </p>
          }
        </hgroup>
        <Accounts ledger={game.today.ledger} opening="At dawn"/>
        <Weights/>
        <footer>
          if this_tab.missed is some(missed) { <p role="alert">{notice_of(missed)}</p> }
          <button id="sleep" class="primary" autofocus on.click={game.wake()}>
            "Sleep until dawn"
          </button>
          <button
            class="ghost"
            disabled={this_tab.missed is not none}
            on.click={ask_to_fly_again()}
          >
            <Icon name={icons.rotate_ccw}/>"Fly this day again"
          </button>
          <button class="ghost" on.click={save_picture()}>
            <Icon name={icons.download}/>"Save the picture"
          </button>
        </footer>
      </div>
    </article>
  </div>
  if @is_enlarged { <LargeMap on.close={@is_enlarged = false}/> }
}

fn readable_zoom() -> Zoom {
  (width, height) = Window.size()
  whole = min(F64(width), F64(height) * garden.width / garden.height)
  Zoom(scale: max(1.0, readable_width / whole))
}

view LargeMap(on.close) {
  var zoom = readable_zoom()

  <dialog.Dialog class="large-map" aria-label="The enlarged map" on.close={on.close()}>
    <Zoomable label="Her route" zoom={edit @zoom} fills={true} wheel_zooms={true}>
      <canvas
        id="large-route"
        width="1920"
        height="1200"
        on.mount={draw_whole_route(element)}
      ></canvas>
    </Zoomable>
    <button class="icon close" aria-label="Close the map" on.click={on.close()}>
      <Icon name={icons.x}/>
    </button>
  </dialog.Dialog>
}

view Weights() {
  <div class="weights">
    for name in Name.all {
      chick = game.today.brood.chick(name)
      <p class="weight">
        <span><b>{name.label}</b>" ate {chick.fed_today.with_noun("sip", "sips")} "</span>
        <b>"{chick.grams().to_fixed(2)} g"</b>
      </p>
      <div class="growth"><div style.width="{chick.growth() * 100.0}%"></div></div>
    }
    <small>
      "A chick can fly at {grams_after(sips_to_fledge)} g, and flies strongly at {grams_after(sips_to_thrive)} g."
    </small>
  </div>
}
