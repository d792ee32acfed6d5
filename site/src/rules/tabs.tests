// Three tabs share a saved season, and use it as this_tab.stet does.
import ./copies { SeasonCopy }
import ./fate { year_after }
import ./year { Year }

type Phase = dawn | flying | dusk
type TabNumber = Int where 0 <= it < 3

// With only two kinds of flight, days are often just alike.
type Deed =
  | go_on(is_short: Bool)
  | fly_day(is_short: Bool)
  | fly_again
  | start_over(Year)
  | choose(Year)

// The last two fields are the test's own: whether another tab has started over, or chosen to fly
// again, since this one last woke or saved.
data Tab {
  own: SeasonCopy = SeasonCopy(),
  phase: Phase = :dawn,
  has_missed_starting_over: Bool = false,
  has_missed_flying_again: Bool = false,
}

// `is_waiting` lasts from choosing to fly again until the next flight is saved.
data Browser { saved: SeasonCopy = SeasonCopy(), tabs: List<Tab>, is_waiting: Bool = false }

fn Browser.is_behind(self, at: Int) -> Bool { @tabs[at].own.missed(@saved) is not none }

fn Browser.has_saved_days(self, at: Int) -> Bool {
  (own, saved) = (@tabs[at].own.season(), @saved.season())
  own.entries == saved.entries and (own.entries.is_empty() or own.year == saved.year)
}

fn Browser.wake(edit self, at: Int) {
  @tabs[at] = Tab { own: @tabs[at].own.on_waking(@saved) }
  expect @has_saved_days(at)
}

fn Browser.end_day(edit self, at: Int, is_short: Bool) {
  tab = copy @tabs[at]
  var day = tab.own.season().next_morning(), flown = copy tab.own
  day.advance(if is_short { 0 } else { 1200 }, :hover)
  flown.record(day)

  // If that day has already been saved afresh, its old flight was one of this tab's.
  is_orphan = tab.has_missed_flying_again and not @is_waiting
  is_first = @has_saved_days(at) and not tab.has_missed_starting_over and not is_orphan
  expected = if is_first { copy flown } else { copy @saved }
  expect @saved.add_flight(tab.own, day) == is_first
  @tabs[at].own = if is_first { @saved } else { flown }
  expect @saved.season() == expected.season()

  @tabs[at].phase = :dusk
  if is_first {
    (@is_waiting, @tabs[at].has_missed_flying_again) = (false, false)
  }
}

fn Browser.may_fly_again(self, at: Int) -> Bool {
  @has_saved_days(at)
    and not @tabs[at].has_missed_starting_over
    and not @tabs[at].has_missed_flying_again
}

fn Browser.fly_again(edit self, at: Int) {
  (before, is_allowed) = (copy @saved.season(), @may_fly_again(at))
  expect @saved.fly_again(@tabs[at].own) == is_allowed
  expect @saved.season().entries
    == before.entries[..before.entries.size - (if is_allowed { 1 } else { 0 })]
  if not is_allowed { return }
  @is_waiting = true
  for edit tab in @tabs { tab.has_missed_flying_again = true }
  @tabs[at].own = @saved
  @wake(at)
}

fn Browser.start_over(edit self, at: Int, year: Year) {
  @saved = @tabs[at].own.started_over(@saved, year)
  expect @saved.season().entries.is_empty() and @saved.season().year == year
  for edit tab in @tabs { tab.has_missed_starting_over = true }
  @tabs[at].own = @saved
  @wake(at)
}

fn Browser.choose(edit self, at: Int, year: Year) {
  @tabs[at].own = @tabs[at].own.preferring(year)
  @saved.adopt(@tabs[at].own)
  @wake(at)
  expect @saved.season().year == @tabs[at].own.season().year == year
}

fn Browser.go_on(edit self, at: Int, is_short: Bool) {
  own = copy @tabs[at].own.season()
  match @tabs[at].phase {
    :dawn if own.is_over() => @start_over(at, year_after(own))
    :dawn => @tabs[at].phase = :flying
    :flying => @end_day(at, is_short)
    :dusk => @wake(at)
  }
}

fn Browser.act(edit self, at: Int, deed: Deed) {
  tab = copy @tabs[at]
  match deed {
    :go_on(is_short) => @go_on(at, is_short)
    :fly_day(is_short) => {
      @go_on(at, is_short)
      while @tabs[at].phase != :dusk { @go_on(at, is_short) }
    }
    :fly_again => if tab.phase == :dusk { @fly_again(at) }
    :start_over(year) => if tab.phase == :flying { @start_over(at, year) }
    :choose(year) => if tab.phase == :dawn and tab.own.season().entries.is_empty() {
      @choose(at, year)
    }
  }

  for other in 0..3 {
    if @tabs[other].phase == :dawn { @wake(other) }
    if @tabs[other].phase == :dusk { expect @is_behind(other) == not @may_fly_again(other) }
  }
}

test "no tab undoes flying again or starting over, and none that's up to date is refused" (
  deeds: [(TabNumber, Deed); 60],
) {
  var browser = Browser { tabs: List.filled(3, Tab {}) }
  for (at, deed) in deeds { browser.act(at, deed) }
}
