# Reviews

## 2027-01-09, at 5ab91f6

One small bug was found. No lost score, wrong tally, wrong takings, panic or long wait was seen.
Places are in mm from the pan's middle. "The circle" is Bangle's: radius 78 about the middle, from
(0, -78) round to that place, and let go without slowing.

### What was tried

The built page was played in Chromium with its real clock, by mouse and by touch:

- Rings of lines, waves and loops, with rests at either end, twice over, ended by the tongs, and on
  a processor slowed six times.
- A whole day of seven sales and a burnt heap, pouring at closing time, and then New day.
- Four full cones of scribbles and spirals, each of which lifted in under a quarter of a second.
- Stars from two tabs, full storage (which warns), letting go outside the pan, keys while How to
  play is open, and the row of cards in seven windows.

The rules alone were given 4,000 simulated hands, from 1 to 10 cm up, out to the rim, and with
rests. They made 995 rings, and every one whose whole start was still soft closed.

### Bugs

1. **The tray's saved picture has only a quarter of its background.** This only spoils its look.
   - Input: at 1280 by 800, choose The stall, press the oil, wait for closing time, and press Save
     a picture.
   - Right answer: the tray on one even background. A lifted sweet's picture has that, out to all
     four corners.
   - What it did: in the picture of 769 by 673, only about the top left 400 by 350 pixels have the
     dark background. The rest of the margin is clear, so a viewer shows a dark block behind one
     corner of the tray. It's the same at 390 by 844 with two pixels to a point.

### For the owner to decide

Each of these follows README.md, but can cost a player a star or a sale.

1. **A slow ring stays open, and nothing says why.** This is README.md's open question, since the
   ticket's ring has no time limit. In Your own pan at 4 cm, a circle of loops of radius 50 at
   45 mm/s has no middle opening, though at 70 mm/s it has. A rest counts too: in Bangle at 1 cm,
   rest for 1.7 s and pipe the circle in 3.9 s. Its end touches pale batter, but it gets no opening
   and two stars. Each time, the advice is only "It all came out in one piece."
2. **At the height that the page starts with, a quick circle that's let go where it was pressed
   isn't a ring.** In Bangle at 4 cm, the circle at 250 mm/s ends 32 mm from where its batter
   begins, and earns two stars. At 200 mm/s, or at 1 cm, it earns three. That's the ticket's 25 mm
   rule, but it's also the gesture that the ticket set out to help.
3. **A flick can join two pieces that the player never crossed.** At 1 cm and 250 mm/s, pipe
   (3, -100) to (3, -10). Straight after, pipe the ticket's square, and go on to (2, -40). The ring
   stops short of the line, but its flick crosses it, and they're lifted as one. At the stall, they
   are then judged as one sweet.
