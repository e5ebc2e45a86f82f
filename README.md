# Coils of Jalebi

Jalebi is a sweet that's made by piping batter into hot oil, and soaking the fried coils in syrup.
This game is for playing with how a thread of batter falls. Move slowly and it coils by itself. Move
faster and it waves, then pulls straight, and then snaps. You lift the shape out to see what holds
together, and which of its openings catch syrup. There are nine orders to earn stars on, a pan of
your own, and a stall to run for a day.

It's a web page written in Stet, whose pages are experimental. It has only been tried in Chromium.

## Make your first sweet

You need Stet, and Node 22.15 or later. Run this in the project's folder, and open
http://127.0.0.1:8080.

    stet run --watch

On your first visit, the cook is making the first order, First coils.

1. Press **My turn**, and leave the height at 4 cm.
2. Press and hold on the left end of the row of pink dots. Move steadily to its right end, taking
   about five seconds, and let go. The thread coils as it falls.
3. Press **Lift it out**, and then click on the coils.

The coils come out in one piece, with syrup in their openings, and you earn three stars. **Next
order** then takes you on.

## The rules

The row of cards at the top chooses an order, Your own pan or the stall. Where the cards don't all
fit, the row fades at its edge, and you can drag it or press **more** beside it.

### Pouring

You pour by pressing and holding over the oil, with a mouse or a finger. W or ↑ raises the spout, S
or ↓ lowers it, and the slider does both. A higher thread makes wider loops, and snaps sooner. The
pan keeps real time on a slow device, and waits while its tab is hidden.

A pour that isn't too fast lays batter on the open oil that it passes over, whatever is in the pan.
Batter is left out only at a spot that has no room for it, as when eleven strands have begun there.
A strand that would begin or end on such a spot does so a hair away. A thread that's trailing when
you let go falls where it hung, even across its own last wave.

### Joining

**Strands join only where they cross while both are soft,** which is for 5 seconds after they land.
They cross where their center lines do, so touching or lying side by side doesn't join them. Batter
is drawn melted together only at a joint, which has a bead. Anywhere else that it touches, a dark
edge shows.

### Lifting

**Lift it out** (L) brings the tongs, and you choose a spot for them. They also come when the batter
runs out.

**Lifting takes exactly the piece that's connected to the chosen spot.** That's the nearest batter
within 14 mm, or the upper strand where one lies on another.

### Openings

**Every closed opening is counted once, and its size alone decides whether it holds syrup.**

A gap is walled in by cycles of the lifted batter. A cycle is a path that goes along strands and
through joints, and comes back to where it began. So a loop whose ends didn't join is open, and a
loose tail neither divides a gap nor narrows it. Where two cycles of one piece overlap, each gap
between them counts, even if they didn't join each other there. So a garland's middle counts, though
its ends met late.

A gap's size has two figures, both measured to the middle of its walls. One is its area, to the
nearest mm². The other is how far it is **across**, which is the diameter of the biggest circle that
fits inside it.

| Across | What it is |
|-|-|
| Under 4 mm | It's no opening, since the batter fills it. No tally, goal or label counts it. |
| From 4 mm to under 8 mm | It's a closed opening that's too small, whatever its area. It holds no syrup, counts neither for nor against any goal or wish, and isn't in a goal's figure. |
| From 8 mm | It's a closed opening that holds its area of syrup, 4 mm deep, up to 6 cm². Above that, it's too wide. |

Within 0.1 mm of either limit, either answer will do. The game errs only toward smaller.

### Rings

The thread lands late and trails behind, so a circle's ends would often miss. If you come back to
where you began and let go, a flick of the wrist closes it for you.

A strand's **start** is its first 60 mm, measured along it. The other distances here are straight,
and all are between center lines. When a pour ends, and any trailing thread has fallen, its strand
is a **ring** if all of these are true:

- Some of it is 60 mm or more from where its batter begins.
- It ends within 25 mm of there.
- Since it first got 60 mm away, it hasn't crossed its own start. A crossing that came too late to
  join is still a crossing.

A ring closes at once, on every card, whether it fell in loops, waves or a line. Up to 40 mm more
batter, which costs the cone nothing, curves on from its end and crosses a part of its start that's
still soft. So the ends join with a bead, and the opening counts like any other. The flick prefers a
way that crosses no other batter. If it does cross some, it joins that as any batter would.

A strand that snaps is left as it is, and any other end of a pour counts as letting go. Only a
strand's own start closes it, and never another strand. Closing moves no batter that has landed, and
a strand that isn't a ring gets no flick.

A ring whose start has set stays open, and gets no more batter. A big ring of loops is that slow.
The same goes if part of the start has set, and no flick can reach the rest. **Too late to close**
then shows beside its start, clear of the cone, for 2 seconds, even if the tongs come out. A lift or
a fresh pan ends it sooner. It doesn't show if the player closed the ring, which is when batter from
before the strand first got 60 mm away has a joint with its batter from after it was last that far
away.

### Orders and stars

An order's pattern is a path of dots, to be covered at the speed that their color shows. **Show me**
(M) has the cook do it first. Covering 70% of the pattern earns the first star, and then each of two
goals earns another. Only what you lift counts. The browser remembers your best stars for each
order, and the most syrup that one sweet has held.

### The stall

The stall is the last card. You fry several sweets in one pan there, and lift each when it's done. A
day lasts three minutes from the first press over the oil. Until then, a press beside the oil pours
nothing, unless it's dragged over the oil. The day waits while the tab is hidden, but runs on while
How to play is open.

Three customers stand at the counter, and every day opens with Twist, Dripper and Feast. One leaves
on buying, or 45 seconds after coming. Another takes that place at once, with a random wish that
differs from the other two and from the one just gone. Customers who leave at the same moment are
replaced one by one, from the first place, so a wish that has just left one place can turn up in a
later one.

| Wish | The sweet has | Price |
|-|-|-|
| Hoop | an opening of 30 cm² or more | ₹5 |
| Twist | 3 to 5 openings with syrup | ₹10 |
| Wheel | 4 or more openings too wide | ₹15 |
| Dripper | 3 or more with syrup, of at least 4 cm² each | ₹20 |
| Lace | 6 or more with syrup, and none of those over 1.5 cm² | ₹25 |
| Feast | 20 ml of syrup or more | ₹40 |

Joining, lifting and openings follow the rules above. But a lift takes its piece out of the pan for
good, leaves every other piece as it was, and play goes on. The cone holds 20 seconds, and is
refilled when the last piece is lifted, or by Fresh pan, which lets the day run on. A sweet is
judged as the tongs close, and only a sale pays:

1. It's **burnt** if any of its batter landed 20 seconds ago or more. Batter darkens from 15.
2. Otherwise it's **raw** if any of its batter is still soft.
3. Otherwise it's sold to the best-paying customer whose wish it meets, or is **unwanted**.

A double click with the tongs lifts one piece at most, and pours nothing, by mouse or by finger:

- The next press after a lift is a **second click** if it begins within 0.4 s of the lift, and
  within 10 mm of its spot. A press that follows Lift it out or Fresh pan never is.
- A second click pours nothing, costs no batter, and lifts nothing.
- Once it has been held for 0.4 s, or dragged out of those 10 mm, it's an ordinary press from then
  on.

At closing time, pouring and lifting stop, and a tray shows what was sold. For the first 2 seconds,
New day and Save a picture are disabled, and so are their keys, so that a late Fresh pan can't clear
the tray. Those seconds wait for a hidden tab too.

The browser remembers the best finished day. Choosing another card or reloading abandons a day. The
stall never changes stars or the most syrup, and nothing burns anywhere else.

### Limits

- A cleared pan has no undo, since the browser keeps no pan. Fresh pan (R), Show me, another card
  and a reload each clear it at once.
- Pouring and lifting need a pointer, and so does reading one opening's size. The stall gives a
  sweet's figures in words instead, until the next lift.
- The whole stall fits windows of 390 by 844 and 1280 by 800. A shorter phone gets a smaller pan,
  and below about 750 pixels it has to scroll.
- Only the pan's latest 600 joints have beads, and where they crowd together in a heap, only the
  latest of those. Batter that an order's lift left in the oil has none.
- The upper strand at a joint is drawn melted for 5 mm each way, into any soft batter that's there.

## What's proved

`stet prove` proves all of these, for every input. They say nothing about a call that panics or
never ends, and the last two rest on Stet's experimental model of a page.

**Joining**

- The pan has one joint at every place where two bits of batter crossed while both were soft, and
  none anywhere else. Whether two bits cross is worked out exactly, with no rounding.
- Center lines cross cleanly or don't meet, and no three meet at one place. The pan moves batter
  aside only to keep that so, by at most ⅛ mm, and refuses it only if none of ten such moves makes
  room.

**Lifting**

- Given each bit of batter's distance, the tongs take the nearest whose edge is within their reach,
  the latest if there's a tie, and nothing if none is that near.
- The sweet is exactly what can't be parted from that batter without tearing a strand or a joint,
  and the rest stays in the oil. It has just that piece's joints and late crossings, and the pieces
  left behind are counted exactly.
- The batter that's chosen to glow is the batter that the tongs then lift.

**Openings**

- Gaps are found by following the batter's edges. Only batter that's part of a cycle divides one gap
  from another, and each edge faces just one gap.
- Just one gap is left out, to stand for the outside. Each of the others is counted once if it
  measures 4 mm or more across, and otherwise isn't counted.
- Given its size, an opening holds syrup just when the table of sizes says so, and it's in just one
  of the three tallies. A sweet's syrup is all that those openings hold.

**Rings**

- Closing a ring leaves all the batter that has landed, and its joints, as they were. It only adds
  to the end of the latest strand, and takes nothing from the cone.
- A strand that misses either of a ring's two distances gets its trailing thread and nothing else.
- A strand that meets both distances and never crosses itself is a ring.

**Stars**

- Given where the pattern's dots are, a sweet's cover is the share of them that have lifted batter
  of the right kind near them, rounded down.
- Its stars are just those that its cover and the two goals earn. Each goal is judged on the sweet's
  openings, its syrup, or what stayed in the oil.
- Given its size, no opening that's too small holds syrup, or wins or costs a star. Two sweets that
  differ only in those hold the same syrup, and meet the same goals.
- Recording a sweet keeps the better of the old and new stars, and of the old and new syrup, and
  changes no other order's stars.

**The stall**

- Given its openings' sizes, a sweet meets a wish just when the table of wishes says so.
- A sweet is burnt, raw, sold or unwanted just as the stall's three steps say, and its buyer is the
  best-paying customer who wants it. The takings change only by a sale, and by its wish's price.
- Over a whole day, no batter is sold twice, no customer pays twice, and nothing raw, burnt or
  unwanted is paid for.
- A lift takes out just the piece that glowed. All other batter keeps its place, its age and its
  joints. The cone is then refilled if the pan is empty, and the tongs stay out if the cone is.
- A day opens with its three fixed wishes. The wishes at the counter always differ, and a new one
  differs from the one that it replaces. Nobody leaves early without buying, or stays too long.
- Once begun, the day's clock keeps step with the pan's until closing time. No batter falls before
  it begins, and none is poured or lifted once it has closed.

**Whatever the player does**

- Until there's a fresh pan, or a lift at the stall, batter stays where it fell, and none falls
  while the tongs are out. An order's lifted sweet and its stars don't change.
- Only a sweet that the player lifted can be recorded for stars and syrup, and never the cook's or
  the stall's. Only a finished day can be recorded, and recording keeps the better takings. Nothing
  else is saved but the sound's setting.

## What's checked as the page runs

- Every flick is checked to be no longer than the rule allows, and to join its own strand.
- Every gap's size across is checked by fitting a circle of that size in it.
- Every index and sum that isn't proved safe is checked where it's used.

## What's only tested

`stet test` tries all of these, and needs Chromium for the page.

**Pouring**

- The tests check where and how the thread falls at each speed and height. The cook earns three
  stars on every order with the player's own controls, and makes every wish from its hint.
- A pour lands on open oil, and begins where its thread came down if there's room, in pans that are
  crowded with dabs and full spots along its way.

**Lifting and openings**

- The tests check how the distance from the tongs to the batter is measured.
- They check that the gaps are the ones that a person sees, that the one left out is the outside,
  and that each has the right shape, area and size across. For that, sweets are compared with a slow
  model that floods slices of the pan and tries circles all over each gap. It's given coils that
  cross themselves late, scribbles that keep landing on their own corners, and the real thread.
- Gaps are also compared with Euler's formula, with a flood of a lattice's cells, and with the
  circle in a triangle.

**Rings**

- Rings are compared with a slow model of the rule above. There's no flick after a snap, or after a
  strand has crossed its start.
- A ring closes from all round its start, at any heading and at the pan's rim. Of 300 circles by
  simulated hands, every ring gets its opening.
- Of 600 slower circles, every ring gets a flick, or was closed by the player, or else is said to be
  too late. The page's pixels show when those words come and go, and their place is tried against
  the cone's outline.

**Stars and the stall**

- The tests check where a pattern's dots go, and how near is near enough to cover one.
- They check the wishes' prices, and that a new wish is random.
- They try second clicks with drawn lengths, gaps and slips, by mouse and by finger.

**The page**

- No proof covers what the page shows, or how the pointer, keys and real time reach the rules. The
  tests read back its figures, and try its keys, touch, interrupted gestures, slow frames and window
  sizes. They also make the first sweet, as it's described above.
- They read some of the canvas's pixels, such as the glow, the beads on joints, the edges where
  batter only touches, and the colors of burning batter. In ten windows, a lift leaves the pan where
  it was, and the longest advice fits.
- They read the stall's customers, clock, reports and tray. A day is played by touch at both of the
  sizes that it has to fit, with nothing to scroll to and the pan in one place. No key, click or
  touch on the buttons works just after closing time.
- Stars, the most syrup and the best day reach the browser's storage, and come back from it.
- A saved picture has no clear pixel and one color at its corners, in five windows.

## What's left to a person

slow/stall.py checks that a stroke outlasts a real freeze of the page. Run it by hand after changing
how time is kept. That a flick looks like one flowing strand was judged from pictures.

The time to lift and to draw a heap was measured by hand, and no test watches it. The worst heap,
20 seconds at 1 cm, usually lifts in 0.2 to 0.4 s, but has taken 0.56 s on a busy machine. Closing a
ring takes about 5 ms, or 25 ms on top of such a heap.

Nobody has listened to the sound, and neither the orders' difficulty nor the stall's has been tried
on people.

## The code

site/src/rules/ has the rules, with no vars or views.

- `pan`, `piece` and `openings` keep the rules of joining, lifting and openings. `web` and `cycles`
  find a gap's walls, `across` measures it, and `sweet` is what comes out. The longer proofs are in
  `ties` and proofs/.
- `stove` lays the batter tick by tick, and `spout` and `thread` have the physics. The loops come
  from a published model of falling syrup. The waves are steered, since that model's take too long
  to appear in a pan.
- `homing` tells whether a strand is a ring, and `flick` closes it.
- `round` takes one pan from the first drop to the lift. `attempt` judges a round by an order, with
  `orders`, `pattern` and `goals`. `day` strings rounds together at the stall, with `wishes`,
  `counter` and `doneness`.
- `press` tells whether a press pours, grips or is a second click.

site/src/picture/ draws the canvas, starting from `scene`. `runs` finds where batter is melted
together, and `notices` draws Snap!, Too late to join and Too late to close.

site/src/game.stet holds the attempt or the day, and the pointer's state. `frames` turns real time
into its ticks, and `saved` keeps the best results. Most of the other files beside them are views,
and `ticket` is the slip of paper that an order is written on.

The rules' tests share rules/helpers.tests, and the page's share hands.tests. A spec function or a
slow model stays apart from the code that it checks, however alike they look. `stet release` writes
the finished site to site/dist.

The page uses Stet's look, icons, tabs, dialog, tooltips and shortcuts. The keys for height don't go
through widgets/shortcuts, since they act for as long as they're held, and it only reports presses.
The stall's reports aren't widgets/toasts, which would cover a phone's buttons, and go away before a
busy player had read the figures.
