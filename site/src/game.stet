// The state of the game, and the ways that it changes.
import storage
import ./controls
import ./rules/advice { Advice, advise }
import ./rules/camera { Camera }
import ./rules/copies { SeasonCopy }
import ./rules/day { Day }
import ./rules/plane { Point, point }
import ./rules/records { Records }
import ./rules/shots { action_shot, portrait }
import ./rules/year { Year }

// The hint changes no more often than this, so that it can be read.
const hint_ms = 200

pub type Phase = dawn | flying | paused | dusk

live saved = storage.slot("season", SeasonCopy())
live saved_records = storage.slot("records", Records())

// This was the only score before there were years. Nothing writes it now.
live old_best = storage.slot("best", 0)

// Until a day is saved, two tabs can be in different years.
live own_year = storage.slot<Year>("year", 1, area: :tab, shows_notice: false)

// A tab plays its own copy of the season, so another tab can't change it in the middle of a day.
var own = last_dawn()
pub live so_far = @own.season()
pub var phase = Phase.dawn
pub var today = @so_far.next_morning()
pub var hint = Advice.forage
pub var lens = Camera { size: point(1280, 800) }
pub var is_calm = Window.matches_media("(prefers-reduced-motion: reduce)")

pub live is_still = @phase is :paused | :dusk

// What another tab has done that leaves this one behind.
pub live missed = @own.missed(@saved.value)

pub live achieved = {
  var all = Records(old_best: @old_best.value)
  all.merge(@saved_records.value)
  all.note(@saved.value.season())
  all.note(@so_far)
  all
}

fn last_dawn() -> SeasonCopy {
  @saved.value.preferring(@own_year.found else @saved.value.season().year)
}

task remember_year {
  restart on @so_far.year

  save_year()
}

fn save_year() { @own_year.set(@so_far.year) }

// Unlike starting over, this gives way to a day that another tab has just saved.
pub fn choose_year(year: Year) {
  @own = @own.preferring(year)
  save_choice(@own)
  wake()
}

fn save_choice(chosen: SeasonCopy) { @saved.change(it => it.adopt(chosen)) }

pub fn take_off() {
  controls.release_all()
  @hint = advise(@today)
  @phase = :flying
}

pub fn pause() {
  controls.release_all()
  if @phase == :flying { @phase = :paused }
}

task pause_when_away {
  loop {
    await Window.wait_for(["blur", "visibilitychange"])
    pause()
  }
}

fn end_day() {
  if save_flight(@own, @today) { @own = @saved.value } else { @own.record(@today) }
  if @so_far.is_over() { save_records(@achieved) }
  controls.release_all()
  @phase = :dusk
}

fn save_flight(dawn: SeasonCopy, day: Day) -> Bool { @saved.change(it => it.add_flight(dawn, day)) }

fn save_records(known: Records) { @saved_records.change(it => it.merge(known)) }

// A season from before there were years has no records, and another tab could replace it.
task record_old_saves {
  run while @achieved != @saved_records.value

  save_records(@achieved)
}

pub fn wake() {
  @own = @own.on_waking(@saved.value)
  @today = @so_far.next_morning()
  @phase = :dawn
}

// This spares the player a day that couldn't be kept.
task follow_other_tabs {
  run while @phase == :dawn and @missed is not none

  wake()
}

// If another tab has overtaken this one, it stays dusk, and the page says so.
pub fn fly_again() {
  (flown, known) = (@own, @achieved)
  if not @saved.change(it => it.fly_again(flown)) { return }
  @own = @saved.value

  // If storage was too full for a fifth day's records, dropping that day may have made room.
  save_records(known)
  wake()
}

pub fn start_over(year: Year) {
  @saved.read_again()
  known = @achieved
  @own = @own.started_over(@saved.value, year)
  @saved.set(@own)

  // If storage was too full for the last season's records, dropping its days has made room.
  save_records(known)
  wake()
}

pub fn run_frame(ms: Int, screen: Point) {
  @lens.size = screen
  if @phase == :flying { fly(ms) }

  shot = if @phase == :dawn {
    portrait(screen)
  } else {
    action_shot(@today, @lens, controls.pointer)
  }

  @lens.follow(shot, if @is_still { 0.0 } else { F64(ms) / 1000.0 }, is_calm: @is_calm)
}

fn fly(ms: Int) {
  began_ms = @today.elapsed_ms
  @today.advance(ms, controls.steering(@lens))
  if @today.elapsed_ms / hint_ms > began_ms / hint_ms { @hint = advise(@today) }
  if @today.is_over() { end_day() }
}
