# Umbrellas All the Way Down

A crew has just poured a path, rain is on its way, and there's one very odd umbrella in the truck.
You throw it. At the top of its flight it opens and flings out two smaller ones, and they do the
same. Then the rain pocks whatever the family has left uncovered, and you score what stayed dry.

There are eight jobs, with three stars each. You can also lay out a site of your own, and send it to
a friend as a challenge. The game is a web page of HTML and SVG, and has no server.

## Running it

The page is written in Stet. Stet's pages are experimental, and this one has been tried only in
Chromium.

    stet run --watch    # serves it at http://127.0.0.1:8080, and needs Node 22.15 or later
    stet test           # runs the tests, many of them in Chromium, in about six minutes
    stet prove          # proves the claims
    stet release        # writes the site to site/dist

## A first game

A throw is written here as angle/strength/spin. A new browser starts on Job 1, aimed at 45/65/0.

1. Press **Throw**, and wait for the rain or press **Skip**. The report gives 70% dry, and one star.
   The umbrellas cast 8.59 m of shelter, less 2.39 m that missed the path and 1.59 m of overlaps,
   which leaves 4.61 m.
2. Press **Hint**. The foreman sets your angle and spin, so the aim is now 53/65/25.
3. Slide **Strength** to 77, and throw again. That keeps 99% dry, or 6.44 m, for three stars.

You can also aim by dragging in the picture, where your last throw stays to aim by. **Share** copies
a link that lines up your throw for a friend, and **?** has the rules and the keys. To make a site,
choose **Yours** and press **Edit**. Drag its knobs or type its numbers, prove it with a throw, and
share it.

## The rules

The brief is SPEC.md. These rules settle what it leaves open.

### Flights and scores

- Nothing in a flight is random. Umbrellas pass through each other, and through the thrower, the
  windsock and the barrows' handles.
- A child that's flung level or downward has no top to its flight, so it never opens. The report's
  chart marks it as a dive, whatever it hits, and any other shut umbrella as a strike. Either way,
  the picture has a star where it touched.
- A shut umbrella strikes things with any part of the line from its tip to its handle, even as it's
  released. It then falls by its hub alone, so its ends may come to rest in a prop or the ground.
- An open one meets things with its shaft, and perches on them or slides down their sides. Its cloth
  folds round a prop but can't sink into the ground, so one that lands on its side rests on its rim.
- Every umbrella comes to rest on the ground or a prop, at the last tick before it would touch. That
  leaves a gap of under 4 cm if it's open, and under 16 cm if it's shut. An open one whose hub rests
  beyond a side of the picture is counted at that side.
- The rain waits until all are at rest, and only an open canopy stops it. Its label gives its slant
  in cm per meter of fall, as the editor does, or else says "Upright rain".
- The dry length is in whole centimeters, and its percentage is rounded down.
- A throw counts from the moment that it's made, even if you change jobs or leave before it lands,
  and even if it came from a friend's link.
- The browser keeps each best throw, and works out its score afresh. An aim that you haven't thrown
  is lost when you change jobs or reload.

### The page

- From press to release, the picture stays where it is in the window, however the page is scrolled.
  A camera that's still moving goes straight to where it was bound.
- If the browser cancels a drag, as it does for a pinch, the aim and any report come back. Changing
  jobs ends a drag.
- A press is ignored if it's the second of a double click or tap, and the first moved the picture or
  brought something else under the pointer, as when Throw becomes Skip or Skip becomes Throw. A
  second tap is one within half a second and 24 pixels. Even a single tap is ignored if its button
  changes its meaning before the finger lifts. Quick presses on something that stays the same, such
  as a field's arrows, all count.
- A wide screen has the report over the truck, or over the other corner of the sky if it would hide
  a tall prop there, or else under the controls. The help always opens at its heading.

### Your own site

Yours holds one site, at first a copy of The Garden Path. While it's being edited, nothing aims or
throws. A change that breaks one of these limits is refused:

- The path lies between 4.00 and 16.50 m, and is at least 3 m long.
- Besides the truck, there are up to eight barrows, posts, lamps and signs, standing between 4.00
  and 16.50 m. All but barrows have a height, from 1.00 to 6.50 m.
- Places, heights and the path's ends go in 10 cm steps.
- No two props' solid parts touch, the truck's included.
- Wind is up to 1 m/s either way, in steps of 0.05. Rain slants up to 75 cm either way per meter of
  fall, in steps of 5.
- There are one to five generations.

The maker's best throw is the *par*, once it scores at least 20%. The goals are 60%, 80% and all of
par's percentage, rounded up. Without a par there are no goals, stars, Hint or Share.

- Any change to the site clears its best and its last throw, and keeps the aim. Another tab's site
  can be copied to Yours after a confirmation, which leaves no best even if it's the same site.
- A drag is one change, which is made when it's let go. Escape or a second finger cancels it. A drag
  that's canceled or ends where it began changes nothing. Nor does a field that's left empty, which
  gets its number back.
- A refusal's reason is shown beside Done until the next change. It also gets one notice, for five
  seconds, if it's covered or out of the window, or the editor is closed. So does a typed number's
  when anything else is changed or typed in, but not when that number is tried again.

### Challenges

- Share on Yours copies a link with the site and its par. That opens the Challenge tab with the aim
  45/65/0, and with that par's goals, which no later throw moves.
- If a throw keeps more centimeters dry than par, the report says by how much, and from then on
  Share sends the best throw as par. Otherwise it passes the challenge on unchanged.
- A later link replaces the challenge, and keeps its best only if the site is the same, whatever the
  order of its props.
- A link is refused, and changes nothing, if it's damaged, breaks a limit, has a par under 20%, or
  forbids spin and has a par with some.
- Yours, the challenge, their bests and their No spin survive a reload. No link alters Yours.
  Nothing that's done on either, nor damage to what's saved for them, alters the jobs' bests.
- Yours has a checkbox, No spin, except while it's being edited. It starts unticked, affects only
  what's shared, and isn't changed by an edit or a copy to Yours.
- While it's ticked, either Share on Yours sends a no-spin challenge. Its par is the maker's best
  throw without spin, whenever that was made, and the notice says so if that isn't their best of
  all. If none has kept 20% dry, Share asks for one, and copies nothing.
- On a no-spin challenge, no throw has any spin, however it's aimed. "No spin" is listed with the
  weather, Spin is disabled, and its keys do nothing. It's passed on as a no-spin challenge, but
  Copy to Yours takes the site alone.
- Only throws without spin count there. A best with spin on the same site is set aside until an
  ordinary link brings that site back. If the no-spin link is opened in another of the browser's
  tabs, a throw with spin that's on the screen goes.

## Known limits

- The notice for a friend's throw outlasts a change of job, and its Go then makes another throw.
- The foreman can say "They're huddling" when nothing overlaps.
- The notice for a number that can't be read, such as a rain of 12.5, covers Throw on a phone until
  it's dismissed.
- On a phone, other notices can cover Edit or a few fields for five seconds.
- If the clipboard is blocked, a long link can run off a short window.
- A mouse button that's held on Skip as the rain ends makes a throw when it's let go.
- A quick second tap on Sound is ignored if it lands on another part of the button or its icon.

## What's proved

These rules are proved for every throw and every site, whenever the code returns an answer. It isn't
proved that it always does, without a panic. The prover can't follow sines or exponentials, so
nothing here says that a flight's curve or an umbrella's shape is right. Except under Saving, it's
the rule that's proved, and the page's use of it is only tested.

A flight is worked out in *ticks*, 60 to a second, and a *step* is the straight line from one tick
to the next. An umbrella's *hub* is where its ribs meet. Its *shaft* runs from there to its handle.

**The family.** An umbrella opens at most once, and does so just when it's launched upward and
touches nothing on the way to its top. That covers each step of its tip, hub and handle, and its
whole length at each tick. Unless it's in the last generation, it then releases exactly two of the
next, from its hub and at that tick, tilted 42° to either side. No umbrella is released in any other
way. Finding those points and that top, and turning a tilt into a direction, are only tested.

**Touching.** No step of any hub touches the ground or a prop. An umbrella that opens has its shaft
clear at every tick, and no step of its handle touches anything. Once open, it turns by at most 15°
a tick, and stops only when one more tick's fall would leave its shaft touching something, or its
cloth touching the ground. Within 100 m of the truck, a step or a shaft of at least 0.1 mm touches a
prop if it goes 0.01 mm into it, and doesn't if it misses by more than a rounding error. The length
of that fall and the check of the cloth are only tested, as is that a shaft swings no more than a
centimeter into a prop between two ticks.

**The score.** The family that's scored comes of the player's throw, in that site's wind, props and
generations. Each umbrella that opened, and no other, shelters the stretch where the site's rain
would land after passing through its cloth at rest, to the nearest centimeter. The dry length is the
number of centimeters of the path that are under at least one shelter, so overlaps count once. The
report's sum comes to that length, and the dry and wet stretches divide the path accordingly. The
percentage is rounded down, a star is earned just when that meets its goal, and a throw beats
another only by keeping more dry. Turning the sliders into a launch, the cloth's outline and placing
the pocks are only tested.

**Sites and bests.** A site is allowed just when it keeps the limits above. On Yours or a challenge,
a throw replaces the best just when it's a better one on the same site, and a new site keeps the
best only if it's the same. The best that counts under No spin has no spin, is replaced by a better
throw without any, is never changed by one with some, and goes with its site. Which parts of a prop
are solid, whether two props touch, whether two sites are the same, and that a flight's path, props
and weather match the site's numbers are only tested.

**Challenges.** A throw is a par just when it scores 20% or more and, on a no-spin challenge, has no
spin. It sets the goals given above, so every par earns three stars, and 0% earns none. No spin
takes all the spin off an aim, and nothing else. A challenge's code reads back as the same site,
par, goals and No spin. It's passed on with the same site and No spin, and with the player's best as
par just when that's allowed there and keeps more dry. Carrying the code in an address, and refusing
a damaged one, are only tested.

**Saving.** Every throw is handed over to be saved before it's played back, and is put forward as a
job's best only if it was made on that job's site. A copy replaces Yours only after a yes, and an
edit is made only through the editor's code. These proofs rest on Stet's experimental model of a
page. That the better throw is then kept, on the right tab, and that nothing else alters Yours, are
only tested.

## What's only tested

**Flights and scores** are judged by a model that shares no code with the rules, for generated
throws on the eight jobs and on generated sites. A centimeter is scored dry just when cloth stops a
drop that's bound for it. A shut umbrella is stopped just when it touches something, and its star is
on that thing. Hubs and open shafts keep out of the props, no canopy is underground, and every
umbrella rests on something. Other tests check that an umbrella opens at its highest point, that
children fly along the ribs, that a family is at rest within twenty seconds, that props are solid
within 7 cm of where they're drawn, and that every job's three stars can be earned.

**The page** is tested by playing it with a mouse, fingers and keys, and at random. The tests read
back the picture and the report, including the first game above. They cover aiming, editing and its
refusals, double clicks and taps, sharing, saving from two tabs at once, damaged links and storage,
links and saves from earlier versions, and ten sizes of window. After every event, they check that
a no-spin challenge has no spin in its aim or its last throw.

**Links and saves** are checked each time that they're read, against the limits of the sliders and
of a site. If a job's saved throw fails, every job starts afresh, and the old text is kept under
"best-throws.unread". If a saved site fails, Yours starts afresh or the challenge goes, and nothing
else is touched.

Three things were only tried by hand: that a drag stops the camera, that a mouse's slow double click
or long run of clicks on Throw counts once, and that a late tap on Skip counts even if the browser
calls it one of a run. Nothing checks how the sounds sound, or that shut umbrellas stand out.

## The code

- site/src/rules/ has the rules, with no vars or views. `Outcome(site, throw)` works out a whole
  throw. model.tests and the spec functions repeat the rules on purpose, and have to stay apart from
  the code that they judge. proofs/ has the proofs that took `stet prove` a long search.
- A `Plan` is the numbers that a maker or a link asks for, a `Layout` is one that keeps the limits,
  and a `Challenge` is a layout with a par. A link holds a challenge as JSON in base64, after a
  checksum, so its type is in saved/ with those that the browser keeps.
- In site/src/, game.stet plays an outcome back, editor.stet changes Yours, refusals.stet says why
  it didn't, and presses.stet decides which presses count. progress.stet, yours.stet and
  received.stet keep the jobs' bests, Yours and the challenge, each under a key of its own.
- site/src/scene/ draws the picture, and drags.stet there hands a pointer to the aim or to a knob.
- The page tests share devices.tests, pointers.tests and helpers.tests.

The page uses Stet's look, icons, tabs, dialog, toasts, tooltips and shortcuts. It leaves these
parts that might seem to fit:

- extra/data_table is for rows to sort and filter. The report is one short sum, and the editor's
  props are a form.
- extra/tree_view is a list to open and select from, and the family's chart is a small picture.
- extra/zoomable and extra/gestures take a drag to mean panning, and here one aims or moves a knob.
- widgets/range_slider could set the path, but its ends are dragged where they lie in the picture.
