// Hovering for Two Chicks: a hummingbird docks in flowers to feed her family.
import widgets/dialog
import ./controls
import ./dawn { DawnCard }
import ./ending { EndingCard }
import ./game
import ./gauges { Gauges }
import ./journal { Journal }
import ./menu { Menu }
import ./saves
import ./sound
import ./stage { Stage }
import ./this_tab
import ./touches

// Only these write to the browser's storage, so no other code can lose a saved day or a record.
claim never uses Storage.set except [
  saves.save_choice,
  saves.save_flight,
  saves.save_flying_again,
  saves.save_records,
  saves.save_starting_over,
  saves.save_year,
  sound.toggle,
]

// A day is flown again only if the player has been asked, and has accepted.
claim before saves.save_flying_again(_) { dialog.confirm returned true }

view Page() {
  <main
    tabindex="-1"
    on.keydown={
      menu.press_key(event)
      if game.phase == :flying { controls.press_key(event) }
    }
    on.keyup={controls.release_key(event)}
    on.pointerdown={touches.press(event)}
    on.pointerup={touches.lift(event)}
    on.pointercancel={touches.cancel(event)}
  >
    <Stage/>
    match game.phase {
      :dawn if this_tab.season.is_over() => <EndingCard/>
      :dawn => <DawnCard/>
      :flying | :paused => <Gauges/>
      :dusk => <Journal/>
    }
    <Menu/>
  </main>
}
