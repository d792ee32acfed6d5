# Reviews

## 2027-01-08, of commit 4f01d7b

I tried the page in Chromium, by mouse, keys and touch, at 18 sizes from 300 by 568 to 3840 by 1080.
That took in two tabs, going back, starting over, double taps, held keys, the browser's Back button,
saving the picture, damaged saves, full or blocked storage, and a killed browser. I also flew 40
jittery seasons in the rules, 10 in each year. Each of their 11,216 sips had the bill inside by a
separate measure, the hungrier chick got all 6,439 that both could reach, and giving up each day
restored its morning. No proved rule failed.

### Bugs, worst first

**1. In a dry year, one docking is counted as many.**
- Input: on day 1 of year 2, ease her bill into the trumpet nearest the nest, drain it, and leave the
  mouse still until dusk.
- Right answer: "1 docking", and one number on the map, as in year 1. She went in once and never came
  out, and the map says "Dockings are numbered in order".
- What it did: dusk says "12 dockings", and the map has the numbers 1 to 12 round that flower, beside
  a single line going in. Year 4 says 6. Flown in the rules, with her docked at every step, years 1 to
  4 count 1, 13, 10 and 7. It doesn't take all day: in year 3, she drained the flower at 3 seconds and
  had a second docking at 8. This is the count that's saved for the ending's table.

**2. "Fly this day again" comes back on after another tab has gone back, and costs that tab its flight.**
- Input: fly day 2 in tab A, and leave it at dusk. In tab B, fly day 3, go back, and take wing again.
  In A, choose "Fly this day again", and accept. Let B reach dusk.
- Right answer: A's button stays disabled, and its page says why. README.md says so of a tab once
  another "has saved a day that this one doesn't have, or has gone back itself".
- What it did: A's button was disabled when B saved day 3, but when B went back, it was enabled again
  and the notice went. Accepting dropped day 2 from the save, so the season went back two days in all.
  B's new day 3 was refused at its dusk, and B woke on "Day 2 of 5".

### For the owner to decide

I saw each of these, and README.md allows or names it.

- **A flight that's given up can still earn records.** The ticket says that it "no longer counts", but
  README.md keeps what a fifth day earned. That reaches earlier days too, whose question doesn't say
  so. With both chicks at 198 sips, feed them 13 on day 4 in tab A, take wing on day 5 in tab B, and go
  back in A. B's day is refused at dusk, yet year 2 opens, and the best of 409 includes those 13.
- **Another tab can undo starting over, and restore a flight that was given up.** Fly day 2 in A, and
  take wing on day 3 in B. In A, go back, start over and take wing. B's dusk saves the old season, with
  the day 2 that was given up, and A's new day 1 is refused.
- **Going back can undo another tab's new season.** Leave A at day 5's dusk. In B, choose "Raise another
  brood", and take wing in year 2. Go back in A. B's day is refused, and it wakes on year 1's day 5.
- **Saves can be lost.** A browser that was killed a second after dusk reopened without that day. With
  storage full, the page does warn, but a reload loses the fifth day, its best and the year that it
  opened. A damaged save opens on day 1 with no word of why. I didn't try two saves within milliseconds.
- **"Raise another brood" doesn't ask,** and on a small phone it appears under the finger that tapped
  day 5's "Sleep until dawn". At 320 by 568, a second tap after 250 ms is ignored, but one after 450 ms
  clears the season before its ending can be read. The records are kept.
