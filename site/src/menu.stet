// The buttons and shortcuts that aren't for flying, and the dialog that shows during a pause.
import icons { Icon }
import widgets/dialog
import widgets/shortcuts { Command }
import ./dawn { Instructions }
import ./game
import ./sound
import ./this_tab

type Shortcut = pause | mute

live commands = [
  Command { id: Shortcut.pause, label: "Pause", keys: "p" },
  Command { id: Shortcut.pause, label: "Pause", keys: "escape" },
  Command { id: Shortcut.mute, label: "Mute", keys: "m" },
]

var listener = shortcuts.Listener()

pub fn press_key(event: KeyEvent) {
  // The listener takes repeats too, or the browser would close the dialog for a held Escape.
  shortcut = @listener.press(event, @commands) else return
  if event.repeat { return }
  match shortcut {
    :pause if game.phase == :paused => game.take_off()
    :pause => game.pause()
    :mute => sound.toggle()
  }
}

action ask_to_start_over() {
  skip if running

  detail = "Pip and Fig will be hatchlings again."
  if await dialog.confirm(
    "Go back to day 1?",
    detail: detail,
    accept: "Start over",
    is_destructive: true,
  ) {
    game.start_over(this_tab.season.year)
  }
}

pub view Menu() {
  if game.phase is :flying | :paused {
    <button
      class="icon corner left"
      aria-label={if sound.is_on { "Mute" } else { "Unmute" }}
      on.click={sound.toggle()}
    >
      <Icon name={if sound.is_on { icons.volume_2 } else { icons.volume_x }}/>
    </button>
    <button class="icon corner right" aria-label="Pause" on.click={game.pause()}>
      <Icon name={icons.pause}/>
    </button>
  }
  if game.phase == :paused { <PauseDialog/> }
  <dialog.ConfirmDialog/>
}

view PauseDialog() {
  <dialog.Dialog aria-label="Paused" on.close={game.take_off()} on.keydown={press_key(event)}>
    <div class="stack">
      <h2>"Paused"</h2>
      <Instructions/>
      <p class="for-mouse muted">
        <shortcuts.KeyCaps keys="p"/>
        " pauses and resumes, and "
        <shortcuts.KeyCaps keys="m"/>
        " mutes."
      </p>
      <div class="row">
        <button class="primary" autofocus on.click={game.take_off()}>"Fly on"</button>
        <button class="ghost end" on.click={ask_to_start_over()}>"Start the season over"</button>
      </div>
    </div>
  </dialog.Dialog>
}
