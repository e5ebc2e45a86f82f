# Coils of Jalebi

Fly a thread of batter over hot oil. Move slowly and it coils by itself, move faster and it waves,
then pulls straight, then snaps. Lift the shape out to see what holds together, and which of its
loops catch syrup. There are nine orders to earn stars on, and a pan of your own.

It's a web page written in Stet, whose pages are experimental. It has only been tried in Chromium.

    stet run --watch    # serves it at http://127.0.0.1:8080 (needs Node 22.15 or later)
    stet test           # the page's tests need Chromium
    stet release        # writes the site to site/dist

## How to play

- **Pour** by pressing and holding over the oil, with a mouse or a finger. Cover the order's dots
  at the speed that their color shows. **Show me** (M) has the cook do it first.
- **Raise** the spout with W or ↑, and lower it with S or ↓, or use the slider. A higher thread
  makes wider loops, and snaps sooner.
- **Lift it out** (L), and choose a spot. The tongs also come when the batter runs out.
- Covering 70% of the pattern earns the first star, and then each of two goals earns another. Only
  what you lift counts. The browser remembers your best.

## The rules

1. **Strands join only where they cross while both are soft,** which is for 5 seconds after they
   land. They cross where their center lines do, so lying side by side doesn't join them.
2. **Lifting takes exactly the piece that's connected to the chosen spot.** That's the nearest
   batter within 14 mm, or the upper strand where one lies on another.
3. **Every closed opening is counted once, and its size decides whether it holds syrup.** One of
   0.5 to 6 cm² does, measured to the middle of the batter.

The brief doesn't say whether a crossing that came too late can close an opening. Here an opening is
a gap that's walled in by joined rings of the lifted batter. So a loop whose ends didn't join is
open, and a loose tail across an opening doesn't divide it. Where two joined rings of one piece
overlap, each gap between them counts, even if they didn't join each other there.

## What's proved

- The pan has a joint at every place where two bits of batter crossed while both were soft, and
  nowhere else. The test for crossing agrees with the textbook one, in exact arithmetic.
- Given the bit of batter that the tongs hold, the piece is exactly what can't be parted from it
  without tearing a strand or a joint. Finding that bit from the pointer, and gathering the piece's
  batter to draw and score it, are only tested.
- Given which edges of the batter face the same gap, every gap is listed, and none twice. Working
  out which edges those are, which gap is the outside, and each gap's area is only tested.
- An opening holds syrup just when it's from 0.5 to 6 cm², and it's in just one of the three tallies.
- A sweet gets no stars just when it covers under 70% of the pattern, and three just when it covers
  that much and meets both goals. Measuring the cover and each goal is only tested.
- Recording a sweet never lowers the best stars or the most syrup.

## What's only tested

- Openings are compared with Euler's formula on scribbles that keep landing on their own corners,
  and with a separate flood fill on lattices where only some crossings joined.
- How the thread falls at each speed and height, and that the cook can earn three stars on every
  order with the player's own controls.
- The page, in Chromium: its figures, some of the canvas's pixels, keys, touch, interrupted gestures
  and saved stars.

Nobody has listened to the sound, and the orders' difficulty hasn't been tried on people.

## The code

- site/src/rules/ has the rules, with no vars or views. `pan`, `piece` and `openings` keep the three
  above, and `thread` has the physics. Its loops come from a published model of falling syrup, and
  its waves are steered, since that model's take too long to appear in a pan.
- site/src/picture/ draws the canvas.
- site/src/game.stet holds the state of play, and the files beside it are the views.

The page uses Stet's look, icons, tabs, dialog, tooltips and shortcuts. The keys for height don't go
through widgets/shortcuts, since they act for as long as they're held, and it only reports presses.
