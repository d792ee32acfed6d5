// Hovering for Two Chicks: a hummingbird docks in flowers to feed her family.
import ./controls
import ./dawn { DawnCard }
import ./ending { EndingCard }
import ./game
import ./gauges { Gauges }
import ./journal { Journal }
import ./menu { Menu }
import ./stage { Stage }

view Page() {
  <main
    tabindex="-1"
    on.keydown={
      menu.press_key(event)
      if game.phase == :flying { controls.press_key(event) }
    }
    on.keyup={controls.release_key(event)}
  >
    <Stage/>
    match game.phase {
      :dawn if game.so_far.is_over() => <EndingCard/>
      :dawn => <DawnCard/>
      :flying | :paused => <Gauges/>
      :dusk => <Journal/>
    }
    <Menu/>
  </main>
}
