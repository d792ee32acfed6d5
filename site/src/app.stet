// Hovering for Two Chicks: a hummingbird docks in flowers to feed her family.
import widgets/dialog
import ./controls
import ./dawn { DawnCard }
import ./ending { EndingCard }
import ./game
import ./gauges { Gauges }
import ./journal { Journal }
import ./menu { Menu }
import ./sound
import ./stage { Stage }
import ./touches

// Only these write to the browser's storage, so no other code can lose a saved day or a record.
claim never uses Storage.set except [
  game.fly_again,
  game.save_choice,
  game.save_flight,
  game.save_records,
  game.save_year,
  game.start_over,
  sound.toggle,
]

// A flight is given up only if the player has been asked, and has accepted.
claim before game.fly_again() { dialog.confirm returned true }

view Page() {
  <main
    tabindex="-1"
    on.keydown={
      menu.press_key(event)
      if game.phase == :flying { controls.press_key(event) }
    }
    on.keyup={controls.release_key(event)}
    on.pointerdown={touches.press(event)}
    on.pointerup={touches.lift(event)}
    on.pointercancel={touches.cancel(event)}
  >
    <Stage/>
    match game.phase {
      :dawn if game.so_far.is_over() => <EndingCard/>
      :dawn => <DawnCard/>
      :flying | :paused => <Gauges/>
      :dusk => <Journal/>
    }
    <Menu/>
  </main>
}
