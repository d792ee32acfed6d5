# Hovering for Two Chicks

This is a game for the browser, drawn on a 2D canvas. You're a hummingbird with two chicks, Pip and
Fig, and you have five short days to get them flying. You ease your bill round the curve of each
swaying flower, and bring the nectar home before hovering burns it. Three dry years follow the
first, and in those the pollen that you carry makes your route matter.

## Play a first day

With Stet installed, run this in the project's folder, and open the address that it prints.

    stet run --watch

1. Press "Take wing". The tip of her bill follows the mouse, and the day lasts 80 seconds.
2. Point just above the nest, between the two open beaks. She feeds them the nectar that she woke
   with.
3. Point at the mouth of an orange trumpet flower. When the view closes in, follow the dots slowly
   down its tube, and she drinks. The advice at the bottom of the screen says what to do next.
4. Take the nectar home, and go out again. At dusk you see her route, and the day is saved. Press
   "Sleep until dawn" to go on to day 2.

This command plays the first two steps by itself, if Chromium is installed.

    stet eval site/src/app.stet <<'END'
    tab = open_tab("/"); tab.click("Take wing"); wait(2s)
      tab.point_at(css("#garden"), 640.0, 350.0); wait(3s); tab.texts(css("#tally"))
    END

It prints what the page shows after each line, and the second line's answer is her account so far.

    ["15 at dawn + 0 sipped − 2 burned − 13 fed"]

## The rules

Lengths are in the garden's units, of which it's 1920 wide, and angles are in radians.

### Flying

- Steer with the mouse, or with the arrow keys or WASD, where a tap nudges and a hold darts. On a
  touch screen, slide a thumb anywhere, as a joystick. P or Escape pauses, and M mutes.
- If you point within 10 pixels of an edge of the screen, she flies on that way, with no close-up,
  until she docks or reaches the garden's border.
- Her top speed is 640 a second. She's **darting** only while she really moves faster than 260, so
  not while she's held against the border.
- She begins the season with 15 sips, and her crop holds 60. She burns one every 1.2 seconds, or
  half as many while darting. An empty crop only lowers her top speed to 250, so a day can't be
  lost.
- Every sip is carried, burned or fed. She wakes with all that's unspent.

### Drinking

| Flower       | Length | Radius | Bend      | Most crooked bill | Sips | Refills a sip in |
|--------------|-------:|-------:|-----------|------------------:|-----:|-----------------:|
| Trumpet vine |     64 |     12 | none      |              0.33 |   16 |              2 s |
| Blue sage    |     66 |   11.5 | 0.8 down  |              0.30 |   12 |              1 s |
| Fuchsia      |     72 |     11 | 0.85 up   |              0.28 |   22 |            1.5 s |
| Columbine    |     80 |   10.5 | 1.2 up    |              0.26 |   28 |            2.5 s |
| Heliconia    |     82 |   10.5 | 1.4 down  |              0.24 |   38 |              3 s |

- Her downdraft pushes a flower away, and the wind sways it. The wind's strength on the five days is
  0.6, 0.8, 1, 1 and 1.7.
- She docks by going slowly in at the mouth. A bill that comes through the side gets nothing until
  its tip is back within 4 of the mouth.
- Nectar flows only while her bill is inside and lined up, and her tongue, which reaches 14 further,
  is in the nectar. She turns her own head, but a tip that strays toward a wall levers her bill
  askew.
- A bill is **inside** when its tip is in the hollow, and its center line, back to the mouth, is
  nowhere further from the tube's middle than the radius plus the wall's thickness of 3.
- A bill is **lined up** when it points, within the flower's limit, along the line from the mouth to
  the middle of the tube at that depth.
- She drinks a sip every 110 ms, or every 65 ms within half of that limit.
- A shaft that's out only stops the flow and its beads, and she stays docked. The advice says which
  way to nudge her, unless the flower is drained or her crop is brimming.

### Feeding

- A chick is **within reach** when her tip is up to 42 from its gape and she isn't darting. She
  feeds a sip every 70 ms. The nest widens, sags, tilts and bobs as the chicks grow.
- When both are within reach, the hungrier is fed. A tie goes to the lighter, and then to Pip.
- A chick wakes with room for 30 sips, digests one every 1.2 seconds, and never has room for more
  than 40, so come home often.
- A chick fledges if it has had 200 sips (3 g) by the end of day 5, and flies strongly with 400 (5
  g).

### The four years

- Finishing a year with both chicks fledged opens the next, up to year 4. Day 1's card chooses among
  the open years, and shows their records.
- A year's **best** is the most sips fed in one season. It gets a **star** once both chicks of one
  brood have flown strongly. A season counts as soon as its fifth day is flown, even if that day
  isn't kept. No best, star or open year is ever taken away.
- Year 1 has no pollen, and its flowers are full every dawn.
- Years 2, 3 and 4 are **dry**. Each looks more parched, and has its own layout of the twelve
  flowers. A sip takes 3, 4 and 6 times as long to refill as the table says. Their first card
  explains the pollen in place of the controls, which are still in the pause dialog.
- In a dry year she wakes clean, and only a sip moves pollen. Each dusts her with that flower's, in
  place of what she had, and **pollinates** the flower if that came from another of the same kind.
- A pollinated flower refills twice as fast until dusk. Each dawn it's unpollinated again, and is
  full if it has just opened or was pollinated the day before. Otherwise it's a quarter full,
  rounded down.
- Pollen shows on her head, and the gauges name its kind. A flower's **badge** is a check if it's
  pollinated, or a diamond if her pollen could pollinate it, even if it's empty or her crop is full.

A simulated player who heads for the most nectar feeds each chick about 455, 408 and 388 sips in
years 2, 3 and 4. Minding the pollen makes that 454, 430 and 410, so year 4's star needs very good
flying.

### Dusk

- Dusk's page maps her route, which you can enlarge or save as a picture, and counts her dockings
  and meals. The map shows the pollinated flowers, and both this page and the next dawn's card count
  them.
- A **docking** is one stay in a flower, from going in until she comes out, in which she takes at
  least one sip. A **meal** ends when she sips, or feeds nothing for more than 4 seconds.
- "Sleep until dawn" is the main button, and has the focus. A touch or a pen that comes down in
  flight, or in the page's first second, presses nothing there, however long it's held. The mouse
  and the keys work at once.

### Saving, flying again and starting over

- The season is saved in the browser at each dusk. A reload opens at the last dawn, with the same
  year and the same nectar in each flower. Neither a day in progress nor a route is saved.
- Older saves still open, with their counts as they were. A season or best with no year is year 1's.
- **Flying again** is offered at every dusk, as often as you like. It asks first, and on day 5 says
  that the records are kept. Declining changes nothing, and returns the focus to "Sleep until dawn".
- Accepting saves the season as it stood at that day's dawn, and opens its card. The day begins
  exactly as it did before, and only the new flight counts, whether it's better or worse.
- **Starting over** drops every day, and leads to day 1's card in the same year. The pause dialog
  offers it, and so does the ending, as "Raise another brood". That chooses the next year instead,
  if both chicks fledged and there is one.

### Several tabs

- The tabs share one saved season, and no tab erases another's day except by starting over. The
  first to save a day wins.
- A tab is **behind** once another has saved a day that it doesn't have, has chosen to fly again, or
  has started over. It stays behind even if the other then flies days that are just like its own.
- A tab that's behind takes up the saved season and its year at dawn, or at once if it's at a dawn
  or the ending. Until then it can neither save its day nor fly again, and dusk's page says why.
- The one exception is a tab that's flying the very day that another has chosen to fly again. It can
  still be the first to save that day. Starting over has no such exception, even on day 1.
- Until a day is saved, each tab keeps its own choice of year, and a new tab gets the latest. A tab
  that's on day 1's card, or is reloaded, keeps its year even if another starts over.

### The screen

- The camera closes in near a flower or the nest. It doesn't zoom if the device was asking for
  reduced motion when the page opened.
- Except in a close-up and at dusk, the nest and each flower that's at least half full get an
  **arrow** if they're off the screen. That goes by the middle of the nest's rim, and by a flower's
  mouth in still air. In a dry year even an empty flower gets one, which shows its badge and how
  full it is.
- An arrow points from the nearest spot that's clear of the gauges, buttons, advice, card and other
  arrows, and is left out if there's none. The pause dialog lies over all of those.
- On any screen from 568 by 300 up, held either way, the cards and dusk's page open with their
  heading and main button in view. The rest may scroll down, but never sideways.
- The cards and the map name the year, and the map's title is clear of any route.

## What's proved, and what's only tested

The proofs cover all four years. A day is played in steps of up to 8 ms, and it's proved that
advancing it does nothing but take such steps, which cover the time up to dusk with no gap or
overlap.

**Drinking**
- Proved: in any step, a flower loses nectar, and she gains it, only if her bill passes the tube's
  tests for inside and lined up. She then does get a sip when one is due, if she's docked there, her
  tongue reaches nectar and her crop has room. A flower gains nectar only when a refill is due, and
  never past full.
- Proved: a day's count of dockings starts at 0, rises just on the first sip of each stay, and is
  recorded. A stay ends just when she's no longer docked, and she can't change flowers within one.
- Only tested: the geometry of those tests and of her tongue, against a slow walk along each curve;
  going in and coming out; each docking's flower and sips; that the advised nudges work; and that
  every flower can be drained in the last day's wind, by the pointer or the keys alone.

**The totals**
- Proved: what she had at dawn plus what she has sipped equals what's carried, burned and fed. A sip
  adds to her crop just what it takes from the flowers, and "fed" is what the chicks got. A step
  burns a sip just when one is due and she has one.
- Proved: the totals agree for each recorded day, and in the season's account. The day that comes
  next is recorded exactly, and any other is ignored. Her load and each chick's meals last the
  night.
- Checked at run time: a saved season is refused as it's loaded if any day's totals don't agree.

**Feeding**
- Proved: when a sip is due and she has one, it goes to a hungry chick in reach if there is one,
  chosen as the rule says, ties included. No other chick is fed. In a step, hunger changes only by
  eating and digesting.
- Only tested: the geometry of reach, the count of meals, and that hunger is 30 at dawn.

**Pollen and drought**
- Proved: pollen moves, and a flower is pollinated, just as the rules say. So are the refill times
  of each year, and the nectar in each flower at dawn, given the list in yesterday's record. That
  lists just the flowers that were pollinated.
- Only tested: that the list means the same flowers the next day; the layouts, and that both chicks
  can fly strongly in each; and the badges.

**Records**
- Proved: neither adding a season nor merging with the saved records takes anything away. A season
  changes only its own year's best and star, and only once it's finished. It opens the next year,
  and earns the star, just at 200 and 400 sips each. Its own year and those before it count as open.
- Only tested: that merging adds nothing unearned; that the page saves records only by merging, and
  does so whenever a season is finished or days are dropped; and that only an open year can be
  chosen.

**Saving, flying again and tabs**
- Proved: adding a flight or choosing a year never changes or drops a saved day, or moves it to
  another year. The page writes to storage from just seven small functions.
- Proved: flying again drops that flight and no other day, and leaves the same account and the same
  dawn in every part. The page does it only once its question has been accepted.
- Proved: a tab's copy of the season is judged behind just when it lacks a saved day, or has missed
  flying again or starting over. Such a copy can't save a year or fly again, and can add a flight
  only by the one exception. A copy that has missed nothing is never refused its flight.
- Proved: flying again and starting over each leave the saved copy and the tab's old one behind, and
  nothing that a tab adds to the save forgets either.
- Only tested: that the page saves, wakes, disables its button and gives its reason by those rules,
  and that old saves open. That's done in real tabs, and by a model of three that act in any order.

**Arrows**
- Proved: each arrow's square is wholly on the screen, apart from the others, and clear of all the
  boxes that it's told to avoid.
- Only tested: measuring those boxes; which things get an arrow; that each is painted in its square
  and points the right way; and that there's room for all of them from 568 by 300 up.

**Everything else is only tested.** That covers flight, the wind, the nest, the camera, the advice,
the controls, pausing, early touches at dusk, and all that the cards, gauges and map show. The tests
leave room to tune the feel, such as a stem's stiffness. They read the arrows and a few other
pixels, and the rest of the drawing was judged by eye. The fledging weights were set by a simulated
player.

**Where the proofs stop**
- The claims take most of their rates and limits from the code, and share its reckoning of when
  something is due and whether she's darting. So those are only tested, against the numbers above.
- No proof says when the page may start over, and no claim says anything about a call that panics.
- None of a day's methods sips or feeds outside a step, but a plain function that's added to
  rules/day.stet would be held just to the totals.

## Limits

- Stet's pages are experimental, and the game has been tried only in Chromium. Touch was only
  emulated, and nobody has listened to the sound.
- Reduced motion is read only as the page opens, so changing it takes a reload.
- A pinch on a dawn card can't be undone in flight, and can hide the gauges.
- With an empty crop, a close-up can briefly leave her off the screen.
- High-contrast mode hides which year is chosen, and the gauges' bars.
- "Raise another brood" doesn't ask, so on a small phone a second tap can clear the ending.
- A damaged save opens on day 1, with no notice.
- The browser can lose a save. Two within a few milliseconds can collide, and a browser that's
  killed can lose its last minute of them. While storage is full, new days and records last only in
  that tab, until it's reloaded.
- A tab that's behind and finishes day 5 earns records with all of its days, even those that another
  tab has dropped.
- A tab that's still running an older version of the game keeps that version's rules.

## The code

    stet prove --thorough             # proves the claims
    stet test --thorough --scripts    # runs the tests, which need Chromium and take some minutes
    stet release                      # writes the site to site/dist

The source is in site/src.

- rules/ is the game itself, with no vars or views. Start at rules/day.stet. rules/season.stet adds
  up the days, and rules/copies.stet says when a tab is behind.
- saves.stet has the browser's storage, this_tab.stet has a tab's own season and records, game.stet
  has the day and its phases, and stage.stet runs the frames.
- paint/ draws on the canvases. The other files are the controls, the sound and the screens.
- A file's tests are beside it. tabs.tests has those of several tabs, and again.tests those of
  flying again. The page tests share the helpers in player.tests, pixels.tests and stored.tests. The
  tests have their own copy of the game's numbers, so retuning one means changing it there too.

A save keeps some older names. Its `has_mark` is a star, `restarts` counts starting over, and
`has_gone_back` and `times_gone_back` are about flying again.

Of Stet's own parts, the game uses the look, icons, dialog, shortcuts, data_table and zoomable. It
leaves toasts, since the advice is one line that changes several times a second. The flying keys
don't go through shortcuts, which reports a press but not how long a key is held.
