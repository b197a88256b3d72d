# Reviews

## 2027-01-09, at db626ea

Three bugs were found, all in the page's controls. None was found in the flights, scores or links.

Tried in Chromium, at 1280×800 unless a size is given: double clicks on the buttons, odd and huge
numbers in the editor, a drag that leaves the picture, keys with a dialog open, a phone, full and
damaged storage, 13 forged, damaged or padded links, ordinary and no-spin links replacing each
other, and 400 random steps from a challenge. The tests' own model also judged the strikes and
resting places of 60,000 throws on 3,000 allowed sites. All agreed, and the longest took 15.3 s.

### Bugs

1. **A double click on a prop's Remove deletes the next prop too, for good.**
   - Input: on Job 8, Copy to Yours, Edit, and double-click the ✕ of Post 2.
   - Right: only the post goes. The maker never chose another prop, and there's no undo. A double
     click on Throw counts once, and so does one on Add or on the last prop's ✕.
   - Seen: the post at 7.80 m and the sign at 10.10 m both go, with no notice, and are still gone
     after a reload.

2. **A double click on Hint, Done or Next job throws the aim away.**
   - Input: in a new browser, throw 45/65/0 on Job 1, and double-click Hint.
   - Right: the aim is 53/65/25, as after one click. Hint gives the foreman's angle and spin, and
     leaves the strength.
   - Seen: the aim is 85/32/25, while the notice says "The foreman has set your angle and spin."
   - Likewise, on Yours, throw 53/77/25, press Edit and double-click Done. The aim should be kept,
     but becomes 36/100/25. After 53/77/25 on Job 1, a double click on Next job starts Job 2 at
     85/40/0, and not 45/65/0.

3. **The notice for a friend's throw stays after that throw has gone, and its Go makes another.**
   - Input: in a new browser, open `?throw=lamp_52_85_25`. Within the notice's five seconds, choose
     Job 2, then Job 3 again, and press Go.
   - Right: either Go makes the friend's 52/85/25, which scores 90%, or the notice has gone.
   - Seen: it still says "Your friend's throw is lined up", but Go throws 45/65/0, which scores 0%.
     Pressed while on Job 2, Go throws 45/65/0 there, and saves that as Job 2's best.

### For the owner to decide

README.md gives each of these as a rule, and each was tried.

- **A maker who opens their own link loses their best on a friend's challenge.** Score 85% on the
  ticket's challenge, Share on Yours, and open that link to check it. The friend's challenge is
  replaced without a question, and opening its link again doesn't bring the 85% back.
- **With No spin ticked, Share may send nothing,** though the ticket says that it sends a no-spin
  challenge. On a new Yours, throw 53/77/25, Share, tick No spin, and Share again. A notice asks for
  a throw without spin, and the clipboard still holds the link with spin. This is README.md's open
  question.
- **One damaged best hides all eight, with no notice.** Earn stars on Jobs 1 and 2, change Job 2's
  angle to 99 in the saved "best-throws", and reload. Neither job has a star. The page itself never
  saves such a throw.
- **A report that goes under the controls is mostly out of the window.** Copy Job 7 to Yours, add a
  post 2 m high at 5 m, and throw 59/90/0. Only the report's heading shows. The rest has to be
  scrolled to, and that's where Hint and "That beat par" go.

## 2027-01-09, second review, at 45ba312

Five more bugs were found, all in the page. None loses saved work, or makes a score or a link wrong.
The code hasn't changed since the review above, so its three bugs are still open.

Tried in Chromium, by mouse at 1280×800 or by emulated touch at a phone's size: aiming on a scrolled
page, the help in short windows, leaving a number half entered, the editor at widths from 320 to
1400, Back and Forward between links and in mid-flight, going Back to a page after another tab has
saved, blocked storage, a blocked clipboard, the keys from 12 places of focus, two fingers on two
sliders, dark mode, and a processor six times slower. In the rules, reversing the props' order
changed no shelter in 12,000 throws on 3,000 sites. The longest of the 23,136 steepest and hardest
throws, with five generations and no props but the truck, is at rest in 15.5 s.

### Bugs

1. **After scrolling down to the report, a drag in the picture aims at the wrong place.**
   - Input: on a phone at 390×844, throw 45/65/0 on Job 1, and scroll down to the report's buttons.
     Touch the picture where the umbrella opened, and slide 20 pixels to the right.
   - Right: the aim goes from 46/64/0 to 41/70/0, as it does if the page wasn't scrolled. A drag
     chooses where the umbrella opens, and this one was level.
   - Seen: the page jumps by 74 pixels under the finger, and the aim is 65/80/0. At 390×664 it jumps
     by 254, and the aim is 79/100/0. Both have to scroll to show the whole report.
   - A mouse does it too, where the report is under the controls. Copy Job 7 to Yours, add a post
     2 m high at 5 m, throw 59/90/0, and scroll to the report. A press that aims 30/72/0 becomes
     64/75/0 when the mouse moves 2 pixels.

2. **A number that breaks a limit is dropped with no reason, if Add, ✕ or a tab is pressed next.**
   - Input: on a new Yours, press Edit, type 17 in "Path to, m", press Add, and then Done.
   - Right: the page says that the path has to lie between 4.00 and 16.50 m. README.md says that
     such a change "isn't made, and the page says why", and it does if Done or Tab comes next.
   - Seen: the barrow is added, the field goes back to 12.70, and no reason stays or follows. On a
     phone it isn't drawn for even one frame. The same goes for a prop's ✕ or Job 2 in place of Add.

3. **In a short window, the help opens at its end.**
   - Input: on a phone at 390×664, press ?.
   - Right: it opens at its heading, since a newcomer reads it from the top.
   - Seen: it's scrolled down by 179 pixels. The heading, the opening sentence and nearly all of the
     first rule, that an umbrella opens and flings two more, are out of sight. The first words that
     can be read are "the last generation." At 844×390, and on a laptop at 1366×657, it opens at its
     end too.

4. **The first press of Done can be lost after typing a wind.**
   - Input: on a phone at 360×740, on a new Yours, press Edit, type 0.5 in "Wind, m/s", and tap the
     middle of Done.
   - Right: the wind is set and the editor closes, as it does at 390 wide.
   - Seen: the editor moves down by 22 pixels, and stays open. A mouse does it too, at 910×740.

5. **The foreman says that umbrellas are huddling when none overlap.**
   - Input: on Yours, remove both props, and set a path from 4.00 to 16.50 m, no wind, upright rain
     and two generations. Throw 35/80/0, and then 35/85/0.
   - Right: no advice to spread them out. All three are apart and on the path, so it can't help.
   - Seen: "They're huddling. Spread them out more.", above "less overlaps 0.00 m".

### For the owner to decide

README.md lists notices that are clear of the controls among what's tested. These two aren't clear.

- **The notice for a number that can't be read covers the controls until it's dismissed.** Type 12.5
  in "Rain, cm/m", and press Done. It covers Throw and Spin at 390×664, and Strength and Spin at
  1280×800. It's still there after 35 seconds, and on Job 2, asking for a value for a field that
  has gone.
- **If the clipboard is blocked, the link to copy by hand can run off the screen.** At 844×390,
  Share a challenge with eight props. The notice lies over the right of the picture and the
  controls, and about half of the link is below the window's edge.
