# Hovering for Two Chicks

A game on a 2D canvas. You're a hummingbird with two chicks, Pip and Fig, and five short days to get
them flying. Ease your bill round the curve of each swaying flower while your own downdraft pushes
it away, and bring the nectar home before hovering burns it. Each day ends with your route inked
among the flowers, which you can save as a picture.

It's written in Stet, whose pages are experimental. It has only been tried in Chromium.

    stet run --watch                  # serves it, and prints the address
    stet prove --thorough             # proves the claims
    stet test --thorough --scripts    # runs the tests, which need Chromium
    stet release                      # writes the site to site/dist

## How to play

- **Steer the tip of her bill.** Point with the mouse. Or use the arrow keys or WASD, where a tap
  nudges and a hold darts. Or slide a thumb anywhere, as a joystick. P or Escape pauses, and M mutes.
- **Go in by a flower's mouth,** slowly, and follow the dots as the nectar sinks. She turns her own
  head, but a tip that strays toward a wall levers her bill out of line. A truer line drinks faster.
- **Hover by an open beak** to feed it. The nest widens, sags, tilts and bobs as the chicks grow.
- **Plan a route.** The five kinds of flower refill at their own rates. She holds 60 sips, and burns
  one every 1.2 seconds, or half as many while darting. With none left she's slow, but still flies.
- **Come home often.** A chick wakes with room for 30 sips and never has room for more than 40.
  It fledges if it has had 200 (3 g) by the end, and flies strongly with 400 (5 g).

A day lasts 80 seconds. The season is saved in the browser at each dusk, so a reload goes back to
the last dawn. With two tabs, the last to save wins. If the device asks for reduced motion, the
camera doesn't zoom.

## The rules that it keeps

**Nectar flows only while the bill is inside the flower's tube and lined up with it.**
- Proved: in any step of a day, a flower loses nectar, and she gains it, only if her bill passes
  that tube's tests for "inside" and "lined up".
- Only tested: the geometry of those two tests, by hand and against a slow walk along the curve;
  that a bill which comes through the side gets nothing; and that every flower can be drained.

**Every sip is carried, burned or fed, and the totals agree exactly.**
- Proved: what she had at dawn plus what she has sipped equals what's carried, burned and fed. A sip
  adds to her crop just what it takes from the flowers. "Sipped" is what the flowers gave, and "fed"
  is what the two chicks got. The totals also agree over a season, counting the 15 sips that she
  starts with and what she keeps overnight.
- Only tested: the rates of burning and refilling, that the page shows these totals, and that a
  saved season is refused if its totals don't agree.

**When both chicks are within reach, the hungrier one is fed.**
- Proved: with both in reach, the hungrier is chosen for each sip, and feeding never gives a sip to
  the fuller chick while the hungrier is in reach. A chick that's full or out of reach is never
  chosen, and if a hungry one is in reach, somebody is.
- Only tested: who is in reach, that the chosen chick then gets its sip, and that a tie goes to the
  lighter chick and then to Pip.

Flight, sway, the nest, the camera, the advice, the controls, pausing and saving are only tested.
Tests read a few pixels of the garden and of the route, and the rest of the drawing was judged by
eye. The sound runs in the tests, but nobody has listened to it. The fledging weights were set by a
simulated player.

## The code

In site/src, rules/ is the game itself, with no vars or views. Start at rules/day.stet. paint/ draws
on the canvases, game.stet has the state, and the other files are the controls, sound and screens.

Of Stet's own parts it uses the look, icons, dialog, shortcuts and data_table. It leaves toasts,
since the advice is one line that changes several times a second. The flying keys don't go through
shortcuts, which reports a press but not how long a key is held.
