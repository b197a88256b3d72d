# Umbrellas All the Way Down

A crew has just poured a path, rain is on its way, and there's one very odd umbrella in the truck.
Throw it. At the top of its flight it opens and flings out two smaller ones, and they do the same.
Then the rain pocks whatever the family has left uncovered.

Drag in the picture to choose where it opens, or use the sliders for angle, strength and spin, and
press **Throw**. There are eight jobs, with three stars each. Your last throw stays on the screen to
aim the next one by, **Hint** gives you the foreman's angle and spin, and **Share** copies a link
that lines up your throw for a friend. The **?** button has the rules and the keys. Your best throws
are kept in the browser.

It's HTML and SVG, written in Stet. Stet's pages are experimental, and this one has been tried only
in Chromium.

    stet run --watch    # serves it at http://127.0.0.1:8080, and needs Node 22.15 or later
    stet test           # runs the tests, many of them in Chromium
    stet prove          # proves the claims
    stet release        # writes the site to site/dist

## The rules

The brief is SPEC.md. Where it's silent, this page has decided:

- A child that's flung level or downward has no top to its flight, so it dives and never opens.
- Only an open canopy stops the rain. Posts, barrows, signs and shut umbrellas give no shelter.
- Umbrellas don't collide with each other. A shut one strikes things with its hub. An open one meets
  them with its shaft, and perches on them or slides down their sides. Its cloth folds round a prop,
  but can't sink into the ground, so one that comes down on its side lands on its rim.
- One that opens with its shaft already across a prop hangs where it opened, unless its very first
  move takes the shaft clear. It releases its children and gives shelter like any other. At no other
  time is an open umbrella's shaft in a prop.
- Every other umbrella comes to rest on the ground or a prop. It stops at the last tick before it
  would touch, which leaves a gap of under 4 cm if it's open, and under 16 cm if it's shut.
- The rain waits until every umbrella is at rest. Nothing in a flight is random.
- The dry length is in whole centimeters, and its percentage is rounded down.
- A drag that the browser cancels, as it does for a pinch, puts the aim back. Changing jobs ends a drag.

### Proved

These hold for every throw and every site, whenever the code returns an answer.

- An umbrella that opens releases exactly two children, of the next generation, unless it's in the
  last generation. Any other releases none. Every umbrella but the first has a parent that opened.
- An umbrella opens at most once: one that's open stays open, and one that's struck stays shut.
- It opens if, and only if, it's launched upward and every step to the top of its flight is clear.
  Working out where those steps and that top are, and whether a step touches a prop, is only tested.
- Each umbrella that opened casts one shelter, and no other does. Where it falls is only tested.
- The dry length is the number of centimeters of the path that are under at least one shelter. So
  overlaps count once, shelter off the path counts for nothing, and 100% means all of it.
- The dry stretches cover just those centimeters, and the list that pocks are placed from has just
  the others. Drawing them is only tested.

### Only tested

- Children leave along their parent's ribs, when and where it opens.
- An umbrella opens at its highest point, its hub passes through nothing, and a family is at rest
  within twenty seconds. These are tried on generated throws.
- The dry length equals a second count, which follows single drops down to the canopies.
- Three stars can be earned on every job.
- The page: aiming by mouse, finger and keys, canceled drags, interrupted throws, the report's figures, the drawn
  rain, pocks and dry stretches, saved throws in two tabs, links, and fitting a phone.

Nothing checks how the sounds sound.

## The code

- site/src/rules/ has the rules, with no vars or views. `Outcome(site, throw)` works out a whole throw.
- site/src/game.stet plays an outcome back, and progress.stet keeps the best throws.
- site/src/scene/ draws the picture, and the other files in site/src/ are the controls around it.

It uses Stet's look, icons, tabs, dialog, toasts, tooltips and shortcuts. It leaves three parts that
might seem to fit. extra/data_table is for rows to sort and filter, and the report is one short sum.
extra/tree_view is a list to open and select from, and the family's chart is a small picture.
extra/zoomable takes a drag to mean panning, and here a drag aims.
