# Coils of Jalebi

Fly a thread of batter over hot oil. Move slowly and it coils by itself, move faster and it waves,
then pulls straight, then snaps. Lift the shape out to see what holds together, and which of its
loops catch syrup. There are nine orders to earn stars on, a pan of your own, and a stall to run for
a day.

It's a web page written in Stet, whose pages are experimental. It has only been tried in Chromium.

    stet run --watch    # serves it at http://127.0.0.1:8080 (needs Node 22.15 or later)
    stet test           # the page's tests need Chromium
    stet release        # writes the site to site/dist

## How to play

- **Pour** by pressing and holding over the oil, with a mouse or a finger. Cover the order's dots
  at the speed that their color shows. **Show me** (M) has the cook do it first.
- **Raise** the spout with W or ↑, and lower it with S or ↓, or use the slider. A higher thread
  makes wider loops, and snaps sooner.
- **Close a ring** by coming back to where it began, and letting go while that's still soft.
- **Lift it out** (L), and choose a spot. The tongs also come when the batter runs out.
- Covering 70% of the pattern earns the first star, and then each of two goals earns another. Only
  what you lift counts. The browser remembers your best.
- Where the cards don't all fit, their row fades at its edge. Drag it, or press **more** beside it.

## The rules

1. **Strands join only where they cross while both are soft,** which is for 5 seconds after they
   land. They cross where their center lines do, so touching or lying side by side doesn't join
   them. Batter is drawn melted together only at a joint, which has a bead, and anywhere else that
   it touches, a dark edge shows. The pan keeps real time on a slow device, and waits while its tab
   is hidden.
2. **Lifting takes exactly the piece that's connected to the chosen spot.** That's the nearest
   batter within 14 mm, or the upper strand where one lies on another.
3. **Every closed opening is counted once, and its size alone decides whether it holds syrup.**

A pour that isn't too fast lays batter on the open oil that it passes over, whatever is in the pan.
Batter is left out only at a spot that has no room for it, as when eleven strands have begun there.
A strand that would begin or end on such a spot does so a hair away.

A gap is walled in by joined rings of the lifted batter. So a loop whose ends didn't join is open,
and a loose tail neither divides a gap nor narrows it. Where two joined rings of one piece overlap,
each gap between them counts, even if they didn't join each other there. So a garland's middle
counts, though its ends met late.

A gap's size has two figures, both measured to the middle of its walls: its area, to the nearest
mm², and how far it is **across**, which is the diameter of the biggest circle that fits inside it.

| Across | What it is |
|-|-|
| Under 4 mm | No opening, since the batter fills it. No tally, goal or label counts it. |
| From 4 mm to under 8 mm | A closed opening that's too small, whatever its area. It holds no syrup, counts toward no goal, for or against, and isn't in a goal's figure. |
| From 8 mm | A closed opening that holds its area of syrup, 4 mm deep, up to 6 cm². Above that, it's too wide. |

Within 0.1 mm of either limit, either answer will do. The game errs only toward smaller.

## Rings

The thread lands late and trails behind, so a circle's ends would often miss. A flick of the wrist
closes it for you. When a pour ends, and any trailing thread has fallen, its strand is a **ring** if
all of these are true:

- some of it is 60 mm or more from where its batter begins,
- it ends within 25 mm of there, and
- since it first got 60 mm away, it hasn't crossed its own first 60 mm.

Distances are between center lines, and are straight, except for the first 60 mm, which is measured
along the strand.

A ring closes at once, on every card, whether it fell in loops, waves or a line. Up to 40 mm more
batter, which costs the cone nothing, curves on from its end and crosses its start. So the ends join
with a bead, and the opening counts like any other. A strand that snaps is left as it is, and any
other end of a pour counts as letting go. Only a strand's own start closes it, and never another
strand. Closing moves no batter that has landed, and a strand that isn't a ring gets none.

Only soft batter joins, so a ring whose start has set stays open, and gets no more batter. A big
ring of loops is that slow. The same goes if part of the start has set, and no flick can reach the
rest. **Too late to close** then shows beside its start, clear of the cone, for 2 seconds, even if
the tongs come out. A lift or a fresh pan ends it sooner. It doesn't show if the player closed the
ring, which is when batter from before the strand first got 60 mm away has a joint with its batter
from after it was last that far away.

Where the ticket left it open:

- A ring's start is its first 60 mm, and the flick crosses a part of that which is still soft.
- A crossing that came too late to join is still a crossing, so that strand isn't a ring.
- The flick prefers a way that crosses no other batter. If it does cross some, rule 1 applies.

## The stall

**The stall** is the last card. A day there lasts three minutes from the first press over the oil,
and waits while the tab is hidden. Fry several sweets in one pan, and lift each when it's done.

Three customers stand at the counter, and every day opens with Twist, Dripper and Feast. One leaves
on buying, or 45 seconds after coming. Another takes that place at once, with a random wish that
differs from the other two and from the one just gone.

| Wish | The sweet has | Price |
|-|-|-|
| Hoop | an opening of 30 cm² or more | ₹5 |
| Twist | 3 to 5 openings with syrup | ₹10 |
| Wheel | 4 or more openings too wide | ₹15 |
| Dripper | 3 or more with syrup, of at least 4 cm² each | ₹20 |
| Lace | 6 or more with syrup, and none of those over 1.5 cm² | ₹25 |
| Feast | 20 ml of syrup or more | ₹40 |

The three rules above hold here too. But a lift takes its piece out of the pan for good, leaves
every other piece as it was, and play goes on. The cone holds 20 seconds, and is refilled when the
last piece is lifted, or by Fresh pan, which lets the day run on. A sweet is judged as the tongs
close:

1. It's **burnt** if any of its batter landed 20 seconds ago or more. Batter darkens from 15.
2. Otherwise it's **raw** if any of its batter is still soft.
3. Otherwise it's sold to the best-paying customer whose wish it meets, or is **unwanted**.

A double click with the tongs lifts one piece at most, and pours nothing, by mouse or by finger:

- The next press after a lift is a **second click** if it begins within 0.4 s of the lift, and
  within 10 mm of its spot. A press that follows Lift it out or Fresh pan never is.
- A second click pours nothing, costs no batter, and lifts nothing.
- Once it has been held for 0.4 s, or dragged out of those 10 mm, it's an ordinary press from then
  on.

Only a sale pays. At closing time, pouring and lifting stop, and a tray shows what was sold. The
browser remembers the best finished day. For the first 2 seconds, New day and Save a picture are
disabled, and so are their keys, so that a late Fresh pan can't clear the tray. Choosing another
card or reloading abandons a day. The stall never changes stars or the most syrup, and nothing burns
anywhere else.

Where the ticket left it open:

- An opening that's too small counts for no wish and against none, as with the orders' goals.
- Until the day has begun, a press beside the oil pours nothing, unless it's dragged over the oil.
- Customers who leave at the same moment are replaced one by one, from the first place. So a wish
  that has just left one place can turn up in a later one.
- The day runs on while How to play is open.

## Limits

- A cleared pan has no undo. Fresh pan (R), Show me (M), another card and a reload each clear it at
  once. Only stars, the most syrup and the best day are kept.
- Pouring and lifting need a pointer, and so does reading one opening's size. The stall gives a
  sweet's figures in words instead, until the next lift.
- The whole stall fits windows of 390 by 844 and 1280 by 800. A shorter phone gets a smaller pan,
  and below about 750 pixels it has to scroll.
- A trailing thread falls where it hung, even across its own last wave.
- Only the pan's latest 600 joints have beads, and where they crowd together in a heap, only the
  latest of those. Batter that an order's lift left in the oil has none.
- The upper strand at a joint is drawn melted for 5 mm each way, into any soft batter that's there.

## What's proved

The proofs are about the rules. What the page shows, and how the pointer, keys and real time reach
those rules, are only tested.

**Joining**

- The pan has one joint at every place where two bits of batter crossed while both were soft, and
  none anywhere else. Whether two bits cross is worked out exactly, with no rounding.
- Center lines cross cleanly or don't meet, and no three meet at one place. Batter is moved aside
  only to keep that so, by at most ⅛ mm, and is left out only if none of ten such moves makes room.
  Where the thread falls is only tested.

**Rings**

- Closing a ring leaves all the batter that has landed, and its joints, as they were. It only adds
  to the end of the latest strand, and takes nothing from the cone.
- A strand that never gets 60 mm away, or ends over 25 mm from where it began, gets its trailing
  thread and nothing else. That there's no flick after a snap, or after a strand has crossed its
  start, is only tested.
- A strand that meets both distances and never crosses itself is a ring. That a ring then closes,
  and has its opening, is only tested. If part of its start has set, it can stay open, though the
  rest is still soft.
- That a flick is at most 40 mm long, and joins its own strand, is checked on every call. It can
  join other batter on its way.

**Lifting**

- The tongs take the nearest batter whose edge is within 14 mm, the latest if there's a tie, and
  nothing if none is that near. Measuring that distance is only tested.
- The sweet is exactly what can't be parted from that batter without tearing a strand or a joint,
  and the rest stays in the oil. It has just that piece's joints and late crossings, and the pieces
  left behind are counted exactly.
- The batter that's chosen to glow is the batter that the tongs then lift.

**Openings**

- Gaps are found by following the batter's edges. Only batter that's part of a joined loop divides
  one gap from another, and each edge faces just one gap.
- One gap is left out, as the outside. Each of the others is counted once if it measures 4 mm or
  more across, and otherwise isn't counted.
- That these gaps are the ones that a person sees, and that the one left out is the outside, are
  only tested. So are each gap's shape, area and size across, though every call checks that a circle
  of that size fits.
- Given its size, an opening holds syrup just when it's at least 8 mm across and at most 6 cm², and
  it's in just one of the three tallies. A sweet's syrup is the area of those openings, 4 mm deep.

**Stars**

- A sweet's cover is the share of the pattern's dots that have lifted batter of the right kind near
  them, rounded down. Placing the dots, and how near is near enough, are only tested.
- It gets no stars under 70%, and otherwise one, and another for each goal that it meets. Each goal
  is judged on the sweet's openings, its syrup, or what stayed in the oil.
- Given its size, no opening under 8 mm across holds syrup, or wins or costs a star: two sweets that
  differ only in those hold the same syrup, and meet the same goals.
- Recording a sweet keeps the better of the old and new stars, and of the old and new syrup, and
  changes no other order's stars.

**The stall**

- Given its openings' sizes, a sweet meets a wish just when the table above says so.
- A sweet is burnt, raw, sold or unwanted just as the three steps above say, and its buyer is the
  best-paying customer who wants it. The takings change only by a sale, and by its wish's price. The
  prices themselves are only tested.
- Over a whole day, no batter is sold twice, no customer pays twice, and nothing raw, burnt or
  unwanted is paid for.
- A lift takes out just the piece that glowed. All other batter keeps its place, its age and its
  joints. The cone is then refilled if the pan is empty, and the tongs stay out if the cone is.
- A day opens with Twist, Dripper and Feast. The three wishes always differ, and a new one differs
  from the one that it replaces. Nobody leaves before 45 seconds without buying, or stays longer.
  That the new wish is random is only tested.
- Once begun, the day's clock keeps step with the pan's until three minutes. No batter falls before
  it begins, and none is poured or lifted once it has closed.

**Whatever the player does**

- Until there's a fresh pan, or a lift at the stall, batter stays where it fell, and none falls
  while the tongs are out. An order's lifted sweet and its stars don't change.
- Only a sweet that the player lifted can be recorded for stars and syrup, and never the cook's or
  the stall's. Only a finished day can be recorded, and recording keeps the better takings. Nothing
  else is saved but the sound's setting. That each score and day does reach the browser's storage
  is only tested.

These say nothing about a call that panics or never ends. Indexes and sums that aren't proved safe
are checked as the page runs. The last two rules rest on Stet's experimental model of a page.

## What's only tested

- Sweets are compared with a slow model that floods slices of the pan, on coils that cross
  themselves late, on scribbles that keep landing on their own corners, and on the real thread.
  The model tries circles all over each gap, to check how far it is across. Gaps are also compared
  with Euler's formula, with a flood of a lattice's cells, and with the circle in a triangle.
- How the thread falls at each speed and height, and that the cook can earn three stars on every
  order with the player's own controls, and make every wish from its hint.
- That a pour lands on open oil, and begins where its thread came down if there's room, in pans that
  are crowded with dabs and full spots along its way.
- Rings are compared with a slow model of the ticket's words, and closed from all round their start,
  at any heading and at the pan's rim. Of 300 circles by simulated hands, every ring gets its
  opening. That a flick looks like one flowing strand was judged from pictures.
- Of 600 slower circles, every ring gets a flick, or was closed by the player, or else is said to be
  too late. The page's pixels show when those words come and go, and their place is tried against
  the cone's outline.
- All that the page shows, in Chromium: its figures, keys, touch, interrupted gestures, slow frames,
  window sizes, saved stars and syrup, and some of the canvas's pixels, such as the glow, the beads
  on joints, and the edges where batter only touches. In ten windows, a lift leaves the pan where it
  was, and the longest advice fits.
- All that the stall shows: its customers, clock and reports, the colors of burning batter, the tray
  and the best day. A day is played by touch at 390 by 844 and 1280 by 800, with nothing to scroll
  to and the pan in one place. No key, click or touch on the buttons works just after closing time.
- That a saved picture has no clear pixel and one color at its corners, in five windows.
- Second clicks, with drawn lengths, gaps and slips, by mouse and by finger.
- That a stroke outlasts a real freeze of the page. Run slow/stall.py by hand after changing how
  time is kept.

The time to lift and to draw a heap was measured by hand, and no test watches it. The worst heap,
20 seconds at 1 cm, usually lifts in 0.2 to 0.4 s, but has taken 0.56 s on a busy machine.
Closing a ring takes about 5 ms, or 25 ms on top of such a heap.

Nobody has listened to the sound, and neither the orders' difficulty nor the stall's has been tried
on people.

## The code

- site/src/rules/ has the rules, with no vars or views. `pan`, `piece` and `openings` keep the three
  above, `across` measures a gap, and `thread` has the physics. Its loops come from a published
  model of falling syrup, and its waves are steered, since that model's take too long to appear in a
  pan. `homing` tells whether a strand is a ring, and `flick` closes it. `round` takes one pan from
  the first drop to the lift, and `day` strings rounds together at the stall, with `wishes`,
  `counter` and `doneness`. `clicks` tells a second click. The longer proofs are in `ties` and
  proofs/.
- site/src/picture/ draws the canvas. `runs` finds where batter is melted together, and `late_ring`
  finds room for Too late to close.
- site/src/game.stet holds the round or the day, and the pointer's state. The files beside it are
  the views.

The page uses Stet's look, icons, tabs, dialog, tooltips and shortcuts. The keys for height don't go
through widgets/shortcuts, since they act for as long as they're held, and it only reports presses.
The stall's reports aren't widgets/toasts, which would cover a phone's buttons, and go away before a
busy player had read the figures.
