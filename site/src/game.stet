// The day that's being played, and its phases from dawn to dusk.
import ./controls
import ./rules/advice { Advice, advise }
import ./rules/bird { Steering }
import ./rules/year { Year }
import ./this_tab

// The advice changes no more often than this, so that it can be read.
const advice_ms = 200

pub type Phase = dawn | flying | paused | dusk

pub var phase = Phase.dawn
pub var today = this_tab.season.next_morning()
pub var advice = Advice.forage

pub live is_still = @phase is :paused | :dusk

pub fn wake() {
  this_tab.wake()
  @today = this_tab.season.next_morning()
  @phase = :dawn
}

// This spares the player a day that couldn't be kept.
task wake_again_if_behind {
  run while @phase == :dawn and this_tab.missed is not none

  wake()
}

pub fn choose_year(year: Year) {
  this_tab.choose_year(year)
  wake()
}

pub fn take_off() {
  controls.release_all()
  @advice = advise(@today)
  @phase = :flying
}

pub fn fly(ms: Int, steering: Steering) {
  began_ms = @today.elapsed_ms
  @today.advance(ms, steering)
  if @today.elapsed_ms / advice_ms > began_ms / advice_ms { @advice = advise(@today) }
  if @today.is_over() { end_day() }
}

pub fn pause() {
  controls.release_all()
  if @phase == :flying { @phase = :paused }
}

task pause_when_away {
  loop {
    await Window.wait_for(["blur", "visibilitychange"])
    pause()
  }
}

fn end_day() {
  this_tab.record(@today)
  controls.release_all()
  @phase = :dusk
}

// If another tab has left this one behind, it stays dusk, and the page says so.
pub fn fly_again() {
  if this_tab.fly_again() { wake() }
}

pub fn start_over(year: Year) {
  this_tab.start_over(year)
  wake()
}
