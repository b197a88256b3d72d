# Umbrellas All the Way Down

A crew has just poured a path, rain is on its way, and there's one very odd umbrella in the truck.
Throw it. At the top of its flight it opens and flings out two smaller ones, and they do the same.
Then the rain pocks whatever the family has left uncovered.

Drag in the picture to choose where it opens, or use the sliders for angle, strength and spin, and
press **Throw**. There are eight jobs, with three stars each. Your last throw stays on the screen to
aim the next one by, **Hint** gives you the foreman's angle and spin, and **Share** copies a link
that lines up your throw for a friend. The **?** button has the rules and the keys. Your best throws
are kept in the browser.

On **Yours**, press **Edit** to lay out a site of your own, by dragging its knobs or by typing its
numbers. Prove it with a throw, and **Share** sends it to a friend as a **Challenge**. Tick **No
spin** first, and your friend has only angle and strength to set.

It's HTML and SVG, written in Stet. Stet's pages are experimental, and this one has been tried only
in Chromium.

    stet run --watch    # serves it at http://127.0.0.1:8080, and needs Node 22.15 or later
    stet test           # runs the tests, many of them in Chromium
    stet prove          # proves the claims
    stet release        # writes the site to site/dist

## The rules

The brief is SPEC.md. Where it's silent, this page has decided:

- A child that's flung level or downward has no top to its flight, so it dives and never opens.
- Only an open canopy stops the rain. Posts, barrows, signs and shut umbrellas give no shelter.
- Umbrellas don't collide with each other. A shut one strikes things with any part of the line from
  its tip to its handle, so a child that's released across a prop has struck it. Once it's struck,
  it falls by its hub alone, so its ends may come to rest in a prop or the ground.
- An open one meets things with its shaft, and perches on them or slides down their sides. Its cloth
  folds round a prop, but can't sink into the ground, so one that comes down on its side lands on
  its rim.
- The thrower, the windsock and the barrows' handles are scenery, and umbrellas pass through them.
- Every umbrella comes to rest on the ground or a prop. It stops at the last tick before it would
  touch, which leaves a gap of under 4 cm if it's open, and under 16 cm if it's shut.
- The rain waits until every umbrella is at rest. Nothing in a flight is random.
- A throw counts from the moment that it's made, even if you change jobs or leave before it lands.
  Only the throw is saved, and its score is worked out afresh. An aim that you haven't thrown isn't
  kept when you change jobs or reload.
- The dry length is in whole centimeters, and its percentage is rounded down.
- From press to release, the picture stays where it is in the window, however the page is scrolled.
  A camera that's still pulling back or returning goes straight to where it was bound.
- A drag that the browser cancels, as it does for a pinch, puts back the aim, and the report if
  there was one. Changing jobs ends a drag.
- The second click of a double click or tap is ignored if the first brought something else under
  the pointer, or moved the picture. Throw becoming Skip counts as something else, and so does Skip
  becoming Throw. A second tap is one within half a second and 24 pixels. Quick presses on something
  that stays as it was, such as a field's arrows, all count.
- A tap is also ignored if its button comes to mean something else before the finger lifts, as Skip
  does when the rain ends.
- The help always opens at its heading.
- A throw from a friend's link earns its stars.
- The chart marks a shut umbrella as a dive if it was flung level or downward, whatever it then hit,
  and otherwise as a strike. Either way, its star is drawn where it touched.
- An open umbrella that rests with its hub beyond a side of the picture is counted at that side.
- The rain's label is in cm per meter of fall, as the editor is. With no slant it's "Upright rain".

### Your own site

Yours holds one site, at first a copy of The Garden Path. While it's being edited, nothing aims or
throws. A change that breaks one of these limits isn't made, and the page says why:

- The path lies between 4.00 and 16.50 m, and is at least 3 m long.
- Besides the truck, there are up to eight barrows, posts, lamps and signs, standing between 4.00
  and 16.50 m. All but barrows have a height, from 1.00 to 6.50 m.
- Places, heights and the path's ends go in 10 cm steps.
- No two props' solid parts touch, the truck's included.
- Wind is up to 1 m/s either way, in steps of 0.05. Rain slants up to 75 cm either way per meter of
  fall, in steps of 5.
- There are one to five generations.

The maker's best throw is the par, once it scores at least 20%. The goals are 60%, 80% and all of
par's percentage, rounded up. Without a par there are no goals, stars, Hint or Share.

- A refusal's reason is shown beside Done until the next change. It also gets one notice, for five
  seconds, if it's covered or out of the window, or the editor is closed. So does a typed number's
  when anything else is changed or typed in, but not when that number is tried again.
- A field that's left empty asks for no change, and gets its number back.
- Any change to the site clears its best and its last throw, and keeps the aim.
- A drag is one change, which is made when it's let go. It changes nothing if it's canceled, or if
  it's let go where it began or where it would break a limit. Escape or a second finger cancels it.
- Any other tab's site can be copied to Yours, after a confirmation. That always leaves Yours with
  no best, even if it had the same site.
- A wide screen has the report over the truck, or over the other corner of the sky if it would hide
  a tall prop there, or else under the controls.

### Challenges

- Share on Yours copies a link with the site and its par throw. That opens the Challenge tab with
  the aim 45/65/0, and goals that are worked out from that throw, and that no later throw moves.
- If a throw keeps more centimeters dry than par, the report says by how much, and from then on
  Share sends the best throw as par. Otherwise it passes the challenge on unchanged.
- A later link replaces the challenge, and keeps its best only if the site is the same. The order in
  which the props were added doesn't matter.
- A link that's damaged, breaks a limit or has a par under 20% is refused, and changes nothing.
- Yours, the challenge and their bests survive a reload. No link alters Yours, and nothing that's
  done on either, nor damage to what's saved for them, alters the eight jobs' bests.

### Challenges with no spin

- Yours has a checkbox, No spin, except while it's being edited. It starts unticked, survives a
  reload, an edit and a copy to Yours, and affects only what's shared.
- While it's ticked, either Share on Yours sends a no-spin challenge. Its par is the maker's best
  throw without spin, whenever that was made, and the notice says so if that isn't their best of
  all. If none has kept 20% dry, Share asks for one, and copies nothing.
- On a no-spin challenge, no throw has any spin, however it's aimed. "No spin" is listed with the
  weather, Spin is disabled, and its keys do nothing. It stays a no-spin challenge after a reload,
  and when it's passed on. Copy to Yours takes the site alone.
- Only throws without spin count there. A best with spin, from an ordinary link to the same site, is
  set aside until an ordinary link brings that site back. If the no-spin link is opened in another
  of the browser's tabs, a throw with spin that's on the screen goes.
- A no-spin link whose par has spin is refused.
- Links that were sent before there were no-spin challenges, and all that was saved, work as before.

### Proved

These rules are proved for every throw and every site, whenever the code returns an answer. They
share two gaps:

- The prover can't follow sines or exponentials, so none says that a flight's curve or an umbrella's
  shape is right.
- Except under "The page" below, it's the rule that's proved, and not the page's use of it. That the
  page gives each rule the right site, throw and No spin, and then shows, saves or shares its
  answer, is only tested.

A flight is worked out in *ticks*, 60 to a second, and a *step* is the straight line from one tick
to the next. An umbrella's *hub* is where its ribs meet. Its *shaft* runs from there to its handle.

The family:

- An umbrella that opens releases exactly two children, one on each side and of the next generation,
  unless it's in the last generation. Any other releases none. Every umbrella but the first has a
  parent that opened.
- A child leaves its parent's hub at the tick when that opens, tilted 42° to its own side. Turning
  that tilt into a direction of flight is only tested.
- An umbrella opens at most once: one that's open stays open, and one that's struck stays shut.
- It opens if, and only if, it's launched upward and touches nothing on the way to the top of its
  flight. That covers each step of its tip, hub and handle, and its whole length at each tick.
  Working out where those points and that top are is only tested.

What umbrellas touch:

- No step of any hub touches the ground or a prop. An umbrella that opens has its whole shaft clear
  at every tick, from its launch to its rest, and no step of its handle touches anything. Finding
  the handle is only tested.
- An open umbrella turns by at most 15° in a tick. That its shaft then swings no more than a
  centimeter into a prop between two ticks is only tested.
- Within 100 m of the truck, no touch is missed or made up. A step or a shaft that's at least 0.1 mm
  long touches a prop if it goes 0.01 mm into it. One that misses by more than a rounding error
  doesn't. That a prop is solid where it's drawn is only tested.
- An open umbrella stops only when one more tick's fall would leave its shaft touching something, or
  its cloth touching the ground. The length of that fall, and the check of the cloth, are only
  tested.

The score:

- The family that's scored starts from the player's throw, and flies in that site's wind, among all
  its props, for its number of generations. Turning the sliders into a launch is only tested.
- The shelters are that family's own: one for each umbrella that opened, and none for any other.
  Each runs from the first to the last place where the site's rain would land after passing through
  that umbrella's cloth at rest, to the nearest centimeter. The cloth's outline is only tested.
- The dry length is the number of centimeters of the path that are under at least one shelter. So
  overlaps count once, shelter off the path counts for nothing, and 100% means all of it.
- The percentage is rounded down, and a star is earned just when it meets that star's goal. A throw
  beats another only by keeping more dry.
- The report's sum is right: all the shelter, less what's off the path, less overlaps, is the dry
  length. The dry stretches cover just the dry centimeters, and the wet ones are all the rest of
  the path. Placing the pocks on them is only tested.

Sites and challenges:

- A site is allowed if, and only if, it keeps the limits above. Three things are only tested: which
  parts of a prop are solid, whether two props touch, and that the path, props and weather of a
  flight match the site's numbers.
- A throw is a par just when it scores 20% or more and, on a no-spin challenge, has no spin. The
  goals are 60%, 80% and all of its percentage, rounded up. So on every challenge, wherever it came
  from, the par is a throw that's allowed there and earns three stars, and 0% earns none.
- A challenge's code reads back as the same site, par, goals and No spin, so a throw scores the same
  at both ends. Carrying the code in an address, and refusing a damaged one, are only tested.
- A challenge is passed on with the same site and No spin, and with the player's best as par just
  when the challenge allows that throw and it keeps more centimeters dry.
- No spin takes all the spin off an aim, and leaves its angle and strength.
- On Yours or a challenge, a throw replaces the best just when it's a better one on the same site. A
  new site keeps the best only if it's the same site. Telling whether it is the same is only tested.
- The best that counts under No spin is a throw without spin. A throw with spin never changes it, a
  better one without does, and it goes when the site changes.

The page, by proofs that rest on Stet's experimental model of one:

- Every throw is handed over to be saved before any of it is played back. That the better throw is
  then kept, and on the right tab, is only tested.
- A throw is put forward as a job's best only if it was made on that job's site.
- A copy replaces the site on Yours only after a yes, and an edit is made only through the editor's
  code. That nothing else alters Yours, such as a link, is only tested.

### Only tested

Generated throws, on all eight jobs and on generated sites that keep the limits, are judged by a
model that shares no code with the rules:

- Each centimeter is scored dry just when a single drop that's bound for it is stopped by cloth.
- A shut umbrella is stopped just when it touches something. Hubs and open shafts keep out of the
  props, and no canopy is underground. The place where it touched is on a prop or the ground.
- Every umbrella at rest, open or shut, is within the gap given above of something under it.

Other tests check that:

- An umbrella opens at its highest point, children fly along the ribs, and a family is at rest
  within twenty seconds, on generated sites too.
- Three stars can be earned on every job.
- Each side of a prop's solid parts has something drawn within 7 cm of it, and the rain waits for
  the last umbrella to land.
- The page works: aiming by mouse, finger and keys, canceled drags, interrupted throws, the report's
  figures and chart, the drawn rain, pocks and dry stretches, saved throws in two tabs, links, and
  fitting ten sizes of window, with notices clear of the controls.
- So do editing by mouse, finger and keys, copying, challenges and their links, and the counts at
  the picture's edges. Damage to what's saved for Yours or a challenge leaves the jobs' bests alone.
- The picture stays still during a drag on a scrolled page, and each dialog opens at its heading.
- A double click or tap leaves the page as a single one does, on seventeen things that can be
  pressed. One on Throw only throws, and one on Skip only skips, in four sizes of window, on a job,
  Yours and a challenge, and at the page's top and foot. A tap just later or further away counts.
  One on Skip throws nothing even if the rain ends under it.
- A refused number's reason stays in view after eight kinds of press, and each still does its job.
- On a no-spin challenge, neither the aim nor the last throw has spin. That's checked after every
  event of every page test, which aim by slider, keys, drag and Hint, and at random.
- The No spin checkbox chooses what's shared. A link, a site and a challenge from before it open as
  they did.

### Checked as it runs

A throw from a link or from the browser's storage is refused if it's beyond the sliders' limits. The
page never saves such a throw, but if one is put there, every job starts afresh, and the old text is
kept under "best-throws.unread". In the same way, a saved site is checked against the limits as it's
read. If it fails, Yours starts afresh or the challenge goes, and nothing else is touched.

It isn't proved that working out a throw always ends, or that it never panics. Nothing checks how
the sounds sound, or that shut umbrellas stand out. That a drag stops the camera, that a slow
double click is caught too, and that a late tap on Skip counts even if the browser calls it one of a
run, were only tried by hand.

## The code

- site/src/rules/ has the rules, with no vars or views. `Outcome(site, throw)` works out a whole
  throw. model.tests there is the tests' own geometry, and has to stay apart from the code that it
  judges.
- proofs/ has the proofs that took a long search, which `stet prove` saves.
- A `Plan` is the numbers that a maker or a link asks for, a `Layout` is one that keeps the limits,
  and a `Challenge` is a layout with a par, with or without No spin. A link holds a challenge as
  JSON in base64, after a checksum, so its type is in saved/ with those that the browser keeps.
- site/src/game.stet plays an outcome back, and editor.stet changes Yours. progress.stet keeps the
  jobs' best throws, yours.stet the player's site and its No spin, and received.stet the latest
  challenge, each under a key of its own.
- double_clicks.stet hears every press before the rest of the page does.
- site/src/scene/ draws the picture, and the other files in site/src/ are the controls around it.

It uses Stet's look, icons, tabs, dialog, toasts, tooltips and shortcuts. It leaves these parts that
might seem to fit:

- extra/data_table is for rows to sort and filter. The report is one short sum, and the editor's
  props are a form.
- extra/tree_view is a list to open and select from, and the family's chart is a small picture.
- extra/zoomable and extra/gestures take a drag to mean panning, and here a drag aims or moves a knob.
- widgets/range_slider could set the path, but its ends are dragged where they lie in the picture.
