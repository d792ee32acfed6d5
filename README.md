# Hovering for Two Chicks

A game on a 2D canvas. You're a hummingbird with two chicks, Pip and Fig, and five short days to get
them flying. Ease your bill round the curve of each swaying flower while your own downdraft pushes
it away, and bring the nectar home before hovering burns it. Each day ends with your route inked
among the flowers, which you can save as a picture. Three dry years follow the first, and in those
the pollen that she carries makes her route matter.

It's written in Stet, whose pages are experimental. It has only been tried in Chromium.

    stet run --watch                  # serves it, and prints the address
    stet prove --thorough             # proves the claims
    stet test --thorough --scripts    # runs the tests, which need Chromium
    stet release                      # writes the site to site/dist

## How to play

- **Steer the tip of her bill.** Point with the mouse. Or use the arrow keys or WASD, where a tap
  nudges and a hold darts. Or slide a thumb anywhere, as a joystick. P or Escape pauses, and M mutes.
- **Point within 10 pixels of any edge of the screen,** and she flies on that way, with no close-up,
  until she docks or reaches the garden's edge.
- **Go in by a flower's mouth,** slowly, and follow the dots as the nectar sinks. She turns her own
  head, but a tip that strays toward a wall levers her bill out of line. A truer line drinks faster.
- **Hover by an open beak** to feed it. The nest widens, sags, tilts and bobs as the chicks grow.
- **Plan a route.** The five kinds of flower refill at their own rates. She holds 60 sips, and burns
  one every 1.2 seconds, or half as many while darting. Hovering with an empty crop costs only
  speed, so a day can't be lost.
- **Come home often.** A chick wakes with room for 30 sips and never has room for more than 40.
  It fledges if it has had 200 (3 g) by the end, and flies strongly with 400 (5 g).

A day lasts 80 seconds. The season is saved in the browser at each dusk, so a reload goes back to
the last dawn, with the same year and the same nectar in each flower. Neither a day in progress nor a
route is saved. With two tabs, the first to save a day wins, and the other takes up that season and
its year at dawn. If the device asks for reduced motion, the camera doesn't zoom.

A touch that begins in flight, or in the first second of dusk's page, presses nothing there, however
long it's held. A pen counts as a touch. The mouse and the keys work at once.

Except in a close-up and at dusk, the nest and each flower that's at least half full get an **arrow**
if they're off any edge of the screen. That goes by the middle of the nest's rim, and by where a
flower's mouth is in still air. Each arrow points to what it stands for, from the nearest spot that's
clear of the gauges, buttons, advice, card and other arrows. The pause dialog lies over all of those.
On a screen too small to have such a spot, the arrow is left out. In a dry year every open flower
gets one, however empty, with its mark and how full it is.

On any screen from 568 by 300 up, held either way, each dawn card and the ending open with their
heading and their button wholly in view. What's between may scroll down, but never sideways. Dusk's
page opens with those two in view as well, and scrolls to the chicks' weights. The cards and the map
name the year. The map's title is clear of any route, and the map can be enlarged to read its
numbers.

## Flying a day again

- **Dusk's page has "Fly this day again",** on every day of every year, as often as you like. It asks
  first, and declining changes nothing. "Sleep until dawn" is the main button, and has the focus when
  the page opens and after declining.
- **Accepting goes back to that day's dawn card,** in the same year, and the day begins exactly as it
  did the first time. The season is saved as it stood then, so a reload opens there too.
- **The flight that's given up no longer counts.** The new one is saved at its dusk, better or worse.
  Going back neither gains nor loses a sip, and the season's account counts each day once.

Two older rules outrank that, where they clash with it:
- **No record is lost.** A season counts once its fifth day is flown, so a best, a star or an open
  year that it earned stands even if that flight is then given up. Day 5's question says so.
- **No other tab's day is erased.** Once another tab has saved a day that this one doesn't have, or
  has gone back itself, or has started a new season, the button is disabled, and the page says why.
  It stays disabled, even if that tab then flies a day that's just like this one.

Other tabs go back too. One that's waiting at the next dawn does so at once. One that's already
flying the next day can't keep it, and says so at dusk. One that's flying the same day can still be
the first to save it.

**Starting over and "Raise another brood" replace the season in every tab.** One that's waiting at a
dawn or at the ending takes up the new season at once. One that's flying or at dusk says there that
its day can't be kept, can't go back, and wakes in the new season. That goes for day 1 too, since a
new season's dawn isn't the old one's. A fifth day still earns its records.

## The four years

- **Finishing a year with both chicks fledged opens the next,** up to year 4. An open year never
  closes, and no year's best or mark is lost, whatever is restarted in whichever tab.
- **Day 1's card chooses among the open years.** It shows each one's best, and marks those in which
  both chicks have flown strongly. "Raise another brood" leads there, with the next year chosen if
  both fledged and there is one, and otherwise the same year. Starting over keeps the year.
- **Year 1 has no pollen,** and its flowers are full every dawn. A season or best that was saved
  before there were years is year 1's.
- **Years 2, 3 and 4 are dry.** Each looks more parched, and has its own layout of the twelve flowers.
  A sip takes 3, 4 and 6 times as long to refill, or half of that in a pollinated flower, until dusk.
- **A flower is full on the day that it opens.** On a dry year's later dawns, it's full if it was
  pollinated the day before, and otherwise a quarter full, rounded down. It begins unpollinated.
- **She wakes clean, and only a sip moves pollen.** Each dusts her with that flower's, in place of
  what she had. It pollinates its flower if she was carrying pollen from another of the same kind.
- Pollen shows on her head, and the gauges name its kind. Flowers that she could pollinate have a
  diamond, and pollinated ones a check. Dusk's map marks the pollinated ones, and its page counts
  them, as does the next dawn's card. A dry year's first card explains all this, in place of the
  controls, which are still in the pause dialog.

These cases were left open, and are settled this way:
- A diamond goes by her pollen alone, so it shows even if the flower is empty or her crop is full.
- A best is the most sips fed in one finished season. A year's mark, a star, needs both chicks of the
  same brood. A season counts once its fifth day is flown, even if another tab saved that day first.
- Until a day is saved, each tab keeps its own choice of year, and a new tab gets the latest choice.
  A tab that's on day 1's card, or is reloaded, keeps its year even if another starts a new season.

A simulated player who heads for the most nectar feeds each chick about 455, 408 and 388 sips in years
2, 3 and 4. Minding the pollen makes that 454, 430 and 410. So year 4's star needs very good flying.

## The numbers

Lengths are in the garden's units, of which it's 1920 wide, and angles are in radians. The tests
have their own copy of these numbers, so retuning one means changing it there too. The refills are
year 1's.

| Flower       | Length | Radius | Bend      | Most crooked bill | Sips | Refills a sip in |
|--------------|-------:|-------:|-----------|------------------:|-----:|-----------------:|
| Trumpet vine |     64 |     12 | none      |              0.33 |   16 |              2 s |
| Blue sage    |     66 |   11.5 | 0.8 down  |              0.30 |   12 |              1 s |
| Fuchsia      |     72 |     11 | 0.85 up   |              0.28 |   22 |            1.5 s |
| Columbine    |     80 |   10.5 | 1.2 up    |              0.26 |   28 |            2.5 s |
| Heliconia    |     82 |   10.5 | 1.4 down  |              0.24 |   38 |              3 s |

- A bill is **inside** when its tip is in the hollow, and its center line, from the tip back to the
  mouth, is nowhere more than the radius plus 3 from the tube's middle. The 3 is the wall's thickness.
- A shaft that's out only stops the flow and its beads. She stays docked, and drinks again once it's
  back in. The advice says which way to nudge her, unless the flower is drained or her crop is brimming.
- A bill is **lined up** when it points, within the flower's limit, along the line from the mouth to
  the middle of the tube at that depth. Her tongue reaches 14 further.
- She drinks a sip every 110 ms, or every 65 ms within half of that limit.
- A **docking** is one stay in a flower, from going in by the mouth until she comes out, in which she
  takes at least one sip. Neither a wait nor a shaft that's out ends it. A **meal** ends when she
  sips, or feeds nothing for more than 4 seconds. Counts that were saved by an older rule stand.
- A chick is **within reach** when her tip is up to 42 from its gape and she isn't darting. She feeds
  a sip every 70 ms, and each chick digests one every 1.2 seconds.
- She's darting only while she really moves faster than 260 a second, so not while she's held still
  against the garden's edge. Her top speed is 640, or 250 with an empty crop.
- The wind's strength on the five days is 0.6, 0.8, 1, 1 and 1.7.

## The rules that it keeps

A day is played in steps of up to 8 ms. It's proved that advancing a day does nothing but take such
steps, and that they cover the time, up to dusk, with no gap or overlap. The proofs cover all four
years.

**Nectar flows only while all of the bill that's past the mouth is inside the tube, and lined up.**
- Proved: in any step, a flower loses nectar, and she gains it, only if her bill passes that tube's
  tests for "inside" and "lined up". It then does give a sip when one is due, if she's docked in it,
  her tongue reaches nectar and her crop has room. A flower gains nectar only when a refill is due,
  and never past full.
- Only tested: the geometry of those two tests and of her tongue, for each kind of flower, against a
  slow walk along its curve; docking, so that a bill which comes through the side gets nothing until
  its tip is back within 4 of the mouth; that the advised nudges bring a shaft back in; and that
  every flower of every year can be drained in the last day's wind, by the pointer or the keys alone.

**Every sip is carried, burned or fed, and the totals agree exactly.**
- Proved: what she had at dawn plus what she has sipped equals what's carried, burned and fed. A sip
  adds to her crop just what it takes from the flowers. "Sipped" is what the flowers gave, and "fed"
  is what the two chicks got. A step burns a sip just when one is due and she has one left.
- Proved over a season: the totals agree, for each day and in all, counting the 15 sips that she
  starts with. The day that comes next is recorded with its exact totals, and any other is ignored.
  She wakes with all that's unspent, and each chick keeps its own meals.
- Proved: the season's account, which the ending shows, sets those 15 and all that she sipped against
  all that was fed, burned and is still carried, and its two sides are equal.
- Checked at run time: a saved season is refused as it's loaded if any day's totals don't agree.
- Only tested: that the page shows these totals, and records and saves each day at dusk.

**A day's count of dockings is the number of times that she went into a flower and drank.**
- Proved: the count starts at 0. In any step, it rises by one if she takes the first sip of a stay,
  and otherwise doesn't change. A stay ends just when she's no longer docked, and she can't go from
  one flower to another without ending it. The day is recorded with that count.
- Only tested: the geometry of going in and coming out; that each docking has its own flower and
  sips; meals; and that dusk, the map and the ending show the count.

**When both chicks are within reach, the hungrier one is fed.**
- Proved: in any step, if the hungrier chick is in reach, the other gets nothing. If a sip is due
  and she has one, the hungrier then gets just that one. With both in reach, a tie goes to the
  lighter chick, and then to Pip. A chick that's full or out of reach is never fed, and if a hungry
  one is in reach, somebody gets the sip. In a step, hunger changes only by eating and digesting.
- Only tested: the geometry of who is in reach, and that hunger goes back to 30 overnight.

**In a dry year, a flower is pollinated just when she sips from it with pollen from another of its kind.**
- Proved: that holds in any step, and the flower then stays pollinated. A dry year's sip leaves her
  with that flower's pollen. A step with no sip moves no pollen, and nor does any step of year 1.
- Proved: a flower takes 3, 4 or 6 times as long to refill in years 2, 3 and 4, and half of that once
  it's pollinated.
- Proved: a day's record lists just the flowers that were pollinated. She wakes clean, and no flower
  is pollinated. A flower is full at dawn in year 1, on the day that it opens, or if yesterday's
  record lists it. Otherwise it's a quarter full.
- Only tested: that the list means the same flowers the next day; the layouts, and that both chicks
  can fly strongly in each; which flowers get a diamond or a check; and all that the page shows.

**An open year never closes, and no year's best or star is lost.**
- Proved: adding a season to the records, or merging them with the saved ones, never closes a year,
  lowers a best or drops a star.
- Proved: a season changes only its own year's best and star, and only once it's finished. It opens
  the next year just when both chicks then have 200 sips, and earns the star just when both have 400.
  Its own year and those before it count as open.
- Only tested: that merging adds nothing that wasn't earned; that the page saves records only by
  merging, and does so whenever a season is finished or replaced; that old saves are taken in; and
  that only an open year can be chosen.

**Saving a day never erases another, or adds it to another year.**
- Proved: adding a flight to a season never changes or drops a day that it has, or moves one to
  another year. The flight is added, with the days that led to it, only if the season has no other
  day. The page writes to storage from just seven small functions.
- Only tested: that dusk saves the day that way, and what a tab does when another has saved.

**A day that's flown again begins exactly as it did, and going back neither gains nor loses a sip.**
- Proved: recording any flight and then giving it up leaves the same days and the same account as
  before. That day's dawn is the same in every part, from her crop to each flower's nectar.
- Proved: going back drops that flight and no other saved day, and is refused if the saved season has
  a day that this tab doesn't. The season then takes no day but a new flight from that dawn, so
  another tab can't add the old one back. The page goes back only once a question is accepted.
- Only tested: that the button gives up the day on the page and opens its dawn; that records outlast
  it; what other tabs then do; and that the button and the weights can be reached on a small screen.

**No tab brings back a flight that was given up, or a season that was replaced.**
- Proved: a new season is counted as later than both the tab's and the saved one. Going back is
  counted too, and adding a flight, catching up or going back never forgets either.
- Proved: a tab's copy of a replaced season can't add a flight, go back or be caught up with. Nor can
  a copy that has missed going back, except to add a flight from the very dawn that the season has
  gone back to and is still waiting at. A copy that has missed nothing is never refused its flight.
- Only tested: that the page keeps its copy, starts over, disables the button and wakes by those
  rules. That's done in two real tabs, and by a model of three that act in any order.
- Not covered: the records. If another tab flies on from a flight that was given up, or in a season
  that was replaced, and finishes day 5, that season still earns its best, star and open year.

**Steering never presses a button on dusk's page.**
- Only tested: each of its buttons, with emulated touches from just before dusk to 0.9 seconds after.

**No arrow is hidden.**
- Proved: each arrow's square is wholly on the screen, apart from the others, and clear of all the
  boxes that it's told to avoid.
- Only tested: measuring the gauges, buttons, advice and card for those boxes; which things get an
  arrow; that each is painted in its square and points the right way; and that there's room for all
  of them, on screens from 568 by 300 up.

**Where the proofs stop.** These gaps are shared by several of the rules above.
- Starting over and "Raise another brood" drop every saved day, and no proof says when the page may.
- A tab that's still running an older version of the game keeps that version's rules.
- The browser can lose a save. Two within a few milliseconds can collide, and a browser that's killed
  can lose its last minute of them. While storage is full, new days and records last only in that tab,
  until it's reloaded.
- The claims take most of their rates and limits from the code, and share its reckoning of when
  something is due and whether she's darting. So those are only tested, against the numbers above.
- A claim says nothing about a call that panics.
- It's proved that none of a day's methods sips or feeds outside a step, and other files can change a
  day only by advancing it. But a plain function that's added to rules/day.stet would be held just to
  the totals.

Flight, the wind, sway, the nest, the camera, the advice, the controls, the cards, the map and pausing are
only tested. The tests leave room to tune the feel, such as a stem's stiffness or how fast she turns.
They find the arrows among the canvas's pixels, and read a few more of the garden and of the route.
The rest of the drawing was judged by eye. The sound runs in the tests, but nobody has listened to
it. The fledging weights were set by a simulated player.

## The code

In site/src, rules/ is the game itself, with no vars or views. Start at rules/day.stet. paint/ draws
on the canvases, game.stet has the state, and the other files are the controls, sound and screens.

Of Stet's own parts it uses the look, icons, dialog, shortcuts, data_table and zoomable. It leaves
toasts, since the advice is one line that changes several times a second. The flying keys don't go
through shortcuts, which reports a press but not how long a key is held.
