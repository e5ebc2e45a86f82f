# Reviews

## 2027-01-09, at 5ab91f6

One small bug was found. No lost score, wrong tally, wrong takings, panic or long wait was seen.
Places are in mm from the pan's middle. "The circle" is Bangle's: radius 78 about the middle, from
(0, -78) round to that place, and let go without slowing.

### What was tried

The built page was played in Chromium with its real clock, by mouse and by touch:

- Rings of lines, waves and loops, with rests at either end, twice over, ended by the tongs, and on
  a processor slowed six times.
- A whole day of seven sales and a burnt heap, pouring at closing time, and then New day.
- Four full cones of scribbles and spirals, each of which lifted in under a quarter of a second.
- Stars from two tabs, full storage (which warns), letting go outside the pan, keys while How to
  play is open, and the row of cards in seven windows.

The rules alone were given 4,000 simulated hands, from 1 to 10 cm up, out to the rim, and with
rests. They made 995 rings, and every one whose whole start was still soft closed.

### Bugs

1. **The tray's saved picture has only a quarter of its background.** This only spoils its look.
   - Input: at 1280 by 800, choose The stall, press the oil, wait for closing time, and press Save
     a picture.
   - Right answer: the tray on one even background. A lifted sweet's picture has that, out to all
     four corners.
   - What it did: in the picture of 769 by 673, only about the top left 400 by 350 pixels have the
     dark background. The rest of the margin is clear, so a viewer shows a dark block behind one
     corner of the tray. It's the same at 390 by 844 with two pixels to a point.

### For the owner to decide

Each of these follows README.md, but can cost a player a star or a sale.

1. **A slow ring stays open, and nothing says why.** This is README.md's open question, since the
   ticket's ring has no time limit. In Your own pan at 4 cm, a circle of loops of radius 50 at
   45 mm/s has no middle opening, though at 70 mm/s it has. A rest counts too: in Bangle at 1 cm,
   rest for 1.7 s and pipe the circle in 3.9 s. Its end touches pale batter, but it gets no opening
   and two stars. Each time, the advice is only "It all came out in one piece."
2. **At the height that the page starts with, a quick circle that's let go where it was pressed
   isn't a ring.** In Bangle at 4 cm, the circle at 250 mm/s ends 32 mm from where its batter
   begins, and earns two stars. At 200 mm/s, or at 1 cm, it earns three. That's the ticket's 25 mm
   rule, but it's also the gesture that the ticket set out to help.
3. **A flick can join two pieces that the player never crossed.** At 1 cm and 250 mm/s, pipe
   (3, -100) to (3, -10). Straight after, pipe the ticket's square, and go on to (2, -40). The ring
   stops short of the line, but its flick crosses it, and they're lifted as one. At the stall, they
   are then judged as one sweet.

## 2027-01-09, a second review, at 8fc624a

One bug was found: a whole pour can vanish. No lost score, wrong tally, wrong takings, panic or long
wait was seen. Places are in mm from the pan's middle. The first review's findings weren't retried.

### What was tried

The built page was played in Chromium, mostly with its real clock:

- Pressing again and again on one spot, and full cones against the rim and round it. The slowest
  lift took 0.55 s.
- Show me on all nine orders, each after a wild stroke. The cook earned three stars and saved none.
- Going back to the page after another tab had earned stars, and blocked or cut-off storage.
- A tab that was really hidden, during a day and in mid-pour. Keys after a click on a card or the
  slider, capitals, a key held through a click, both mouse buttons, and saving a picture twice.
- A sale and closing time in seven more windows, from 320 by 568 up, some of them sideways.
- On a stepped clock, a random player made 620 pans and 44 whole days, often changing height in
  mid-pour. The tongs' word always matched the report, and the takings matched the sales and the
  tray. Of some 260 lifted passes in waves, none was given an opening of 8 mm or more by its
  trailing thread.

### Bugs

1. **After eleven dabs on one spot, a pour that starts there lays nothing, wherever it goes, and
   still uses up the cone.**
   - Input: at 1280 by 800, choose Your own pan, at 4 cm. Without moving the mouse from (-100, 0),
     press for 0.3 s eleven times. Press there again, rest for 0.3 s, and drag to (100, 0) at
     40 mm/s. Then lift at (50, 0).
   - Right answer: a row of coils across the pan. After ten dabs, the same stroke gives one piece
     with 10 openings that hold syrup. README.md lets batter be left out only where ten small moves
     can't make room for it, and all of this row but its start is over open oil.
   - What it did: the cone went from 16.7 s to 11.3 s, the pan had only the dabs, and the tongs
     found nothing at (50, 0). Nothing said why. It's the same at 1 cm and 10 cm, at the stall, and
     once the dabs have set. A pour that starts 1 mm to the side lands as it should.

### For the owner to decide

1. **A late Fresh pan clears the tray unseen.** At closing time, New day takes Fresh pan's place, in
   all eight windows that were tried. A click there 0.1 s after closing starts a new day, and the
   tray and its picture are gone for good. The best day is kept.
2. **A slow double click with the tongs leaves a dab that stops the cone's refill.** At the stall, at
   4 cm, lift the only sweet with two clicks of 0.16 s each. The second pours a speck of batter. Pipe
   another sweet and lift it, and the cone stays at 15.5 s, since the speck is still in the pan.
3. **On a phone that's held sideways, the stall's Height and Batter are out of sight.** At 667 by
   375, the player has to scroll to them while the clock runs, though the wishes' hints ask for
   different heights. README.md does say that a short phone has to scroll.
