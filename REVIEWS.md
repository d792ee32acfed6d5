# Reviews

## 2027-01-08, of commit 4f01d7b

I tried the page in Chromium, by mouse, keys and touch, at 18 sizes from 300 by 568 to 3840 by 1080.
That took in two tabs, going back, starting over, double taps, held keys, the browser's Back button,
saving the picture, damaged saves, full or blocked storage, and a killed browser. I also flew 40
jittery seasons in the rules, 10 in each year. Each of their 11,216 sips had the bill inside by a
separate measure, the hungrier chick got all 6,439 that both could reach, and giving up each day
restored its morning. No proved rule failed.

### Bugs, worst first

**1. In a dry year, one docking is counted as many.**
- Input: on day 1 of year 2, ease her bill into the trumpet nearest the nest, drain it, and leave the
  mouse still until dusk.
- Right answer: "1 docking", and one number on the map, as in year 1. She went in once and never came
  out, and the map says "Dockings are numbered in order".
- What it did: dusk says "12 dockings", and the map has the numbers 1 to 12 round that flower, beside
  a single line going in. Year 4 says 6. Flown in the rules, with her docked at every step, years 1 to
  4 count 1, 13, 10 and 7. It doesn't take all day: in year 3, she drained the flower at 3 seconds and
  had a second docking at 8. This is the count that's saved for the ending's table.

**2. "Fly this day again" comes back on after another tab has gone back, and costs that tab its flight.**
- Input: fly day 2 in tab A, and leave it at dusk. In tab B, fly day 3, go back, and take wing again.
  In A, choose "Fly this day again", and accept. Let B reach dusk.
- Right answer: A's button stays disabled, and its page says why. README.md says so of a tab once
  another "has saved a day that this one doesn't have, or has gone back itself".
- What it did: A's button was disabled when B saved day 3, but when B went back, it was enabled again
  and the notice went. Accepting dropped day 2 from the save, so the season went back two days in all.
  B's new day 3 was refused at its dusk, and B woke on "Day 2 of 5".

### For the owner to decide

I saw each of these, and README.md allows or names it.

- **A flight that's given up can still earn records.** The ticket says that it "no longer counts", but
  README.md keeps what a fifth day earned. That reaches earlier days too, whose question doesn't say
  so. With both chicks at 198 sips, feed them 13 on day 4 in tab A, take wing on day 5 in tab B, and go
  back in A. B's day is refused at dusk, yet year 2 opens, and the best of 409 includes those 13.
- **Another tab can undo starting over, and restore a flight that was given up.** Fly day 2 in A, and
  take wing on day 3 in B. In A, go back, start over and take wing. B's dusk saves the old season, with
  the day 2 that was given up, and A's new day 1 is refused.
- **Going back can undo another tab's new season.** Leave A at day 5's dusk. In B, choose "Raise another
  brood", and take wing in year 2. Go back in A. B's day is refused, and it wakes on year 1's day 5.
- **Saves can be lost.** A browser that was killed a second after dusk reopened without that day. With
  storage full, the page does warn, but a reload loses the fifth day, its best and the year that it
  opened. A damaged save opens on day 1 with no word of why. I didn't try two saves within milliseconds.
- **"Raise another brood" doesn't ask,** and on a small phone it appears under the finger that tapped
  day 5's "Sleep until dawn". At 320 by 568, a second tap after 250 ms is ignored, but one after 450 ms
  clears the season before its ending can be read. The records are kept.

## 2027-01-08, of commit df079d1

The last review was mostly about saving, so this one is about flying: the camera, the controls, the
advice and the device's settings. In Chromium, a scripted mouse flew a whole season of each year. The
gauges added up in every frame, and all 20 days' pollen and dawn nectar matched a separate model. No
arrow was covered or cut off as a phone was turned in flight. Pausing, dark mode, and two tabs that
reach dusk at the same instant all behaved. In the rules, I held the mouse still all over the screen at
six sizes, and obeyed the advice from 2,526 random dockings. She never stuck in a flower doing that,
though she slipped out of about 3%. No proved rule failed. I didn't listen to the sound.

The code hasn't changed since the last review, so its two bugs are still open.

### Bugs, worst first

**1. A thumb that's steering as dusk falls can skip dusk's page.**
- Input: on a touch screen of 390 by 800, put a thumb down at (280, 670) about 0.2 seconds before dusk.
  Slide it 10 pixels, and lift it 0.3 seconds later.
- Right answer: dusk's page, with her route. SPEC.md ends each day with it. The touch began in flight,
  where the joystick showed, and the card says to slide a thumb anywhere, "a little to nudge".
- What it did: lifting the thumb pressed "Sleep until dawn", which had just appeared under it, and the
  card for day 2 opened. The route, its picture and "Fly this day again" are then gone for that day. A
  nudge that starts just after dusk does the same, even while the page is only 12% faded in.

**2. Several dockings are counted as one.** This is the reverse of the last review's first bug.
- Input: on day 1 of year 1, take two or three sips from the trumpet nearest the nest, and back out
  until her tip is about 50 from its mouth. Do that three times, two seconds apart, and wait for dusk.
- Right answer: "3 dockings". She went in by the mouth and drank three times, and each time that she
  came out, the advice was to go in again.
- What it did: dusk says "1 docking". README.md only warns that the count can be too high in a dry year.

**3. Hovering at the garden's edge burns half of what it should.**
- Input: take wing, and hold the up arrow until she stops at the top. Or, at 1280 by 800, leave the
  mouse at (640, 795), so that she stops above the ground. Watch "burned" for 12 seconds.
- Right answer: 10 sips, as in the open. She isn't moving, and README.md gives the half rate only for
  darting, which is "above 260 a second".
- What it did: she burned 5, both ways. The totals still agree.

**4. Turning on reduced motion does nothing until the page is reloaded.**
- Input: open the page, turn on the device's reduced motion, take wing, and fly down to the nest.
- Right answer: no zoom. README.md says "If the device asks for reduced motion, the camera doesn't
  zoom", and someone whom the zoom makes ill would turn that on after seeing it.
- What it did: the camera zoomed out and then all the way in. It holds still if the setting was on
  before the page opened.

### For the owner to decide

- **In year 4, a close-up can stop the mouse from reaching the outer flowers.** At 1280 by 800 on day 4,
  feed the chicks all that she has, and point at the left edge, at (2, 460), toward the heliconia. She
  stops over the trumpet, and the view neither pans nor widens. She was still there a minute later.
  Pointing well above it frees her. In year 1, the same move takes her across the garden. In the rules,
  32 of 78 spots along the two sides hold her so in year 4, and none in the other years. It cost my
  scripted player most of two days, in the year whose star is tight.
- **With an empty crop, the camera can zoom away from her.** At 1280 by 800, hover until she's empty,
  and point at (440, 735). As she passes the nest, the view closes in on the pointer, and she's off the
  screen for about 0.6 seconds.
- **A pinch can't be undone in flight.** On a phone, pinch a dawn card larger, and take wing. Pinching
  the garden doesn't zoom back out. Even at 1.1 times, the gauges can be off the top of the screen, and
  further in, so is the pause button.
- **In high-contrast mode,** the chosen year's tile looks like the other open ones, and the gauges' bars
  are white on white. The figures can still be read.
