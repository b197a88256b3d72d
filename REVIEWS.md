# Reviews

## 2027-01-09, at db626ea

Three bugs were found, all in the page's controls. None was found in the flights, scores or links.

Tried in Chromium, at 1280×800 unless a size is given: double clicks on the buttons, odd and huge
numbers in the editor, a drag that leaves the picture, keys with a dialog open, a phone, full and
damaged storage, 13 forged, damaged or padded links, ordinary and no-spin links replacing each
other, and 400 random steps from a challenge. The tests' own model also judged the strikes and
resting places of 60,000 throws on 3,000 allowed sites. All agreed, and the longest took 15.3 s.

### Bugs

1. **A double click on a prop's Remove deletes the next prop too, for good.**
   - Input: on Job 8, Copy to Yours, Edit, and double-click the ✕ of Post 2.
   - Right: only the post goes. The maker never chose another prop, and there's no undo. A double
     click on Throw counts once, and so does one on Add or on the last prop's ✕.
   - Seen: the post at 7.80 m and the sign at 10.10 m both go, with no notice, and are still gone
     after a reload.

2. **A double click on Hint, Done or Next job throws the aim away.**
   - Input: in a new browser, throw 45/65/0 on Job 1, and double-click Hint.
   - Right: the aim is 53/65/25, as after one click. Hint gives the foreman's angle and spin, and
     leaves the strength.
   - Seen: the aim is 85/32/25, while the notice says "The foreman has set your angle and spin."
   - Likewise, on Yours, throw 53/77/25, press Edit and double-click Done. The aim should be kept,
     but becomes 36/100/25. After 53/77/25 on Job 1, a double click on Next job starts Job 2 at
     85/40/0, and not 45/65/0.

3. **The notice for a friend's throw stays after that throw has gone, and its Go makes another.**
   - Input: in a new browser, open `?throw=lamp_52_85_25`. Within the notice's five seconds, choose
     Job 2, then Job 3 again, and press Go.
   - Right: either Go makes the friend's 52/85/25, which scores 90%, or the notice has gone.
   - Seen: it still says "Your friend's throw is lined up", but Go throws 45/65/0, which scores 0%.
     Pressed while on Job 2, Go throws 45/65/0 there, and saves that as Job 2's best.

### For the owner to decide

README.md gives each of these as a rule, and each was tried.

- **A maker who opens their own link loses their best on a friend's challenge.** Score 85% on the
  ticket's challenge, Share on Yours, and open that link to check it. The friend's challenge is
  replaced without a question, and opening its link again doesn't bring the 85% back.
- **With No spin ticked, Share may send nothing,** though the ticket says that it sends a no-spin
  challenge. On a new Yours, throw 53/77/25, Share, tick No spin, and Share again. A notice asks for
  a throw without spin, and the clipboard still holds the link with spin. This is README.md's open
  question.
- **One damaged best hides all eight, with no notice.** Earn stars on Jobs 1 and 2, change Job 2's
  angle to 99 in the saved "best-throws", and reload. Neither job has a star. The page itself never
  saves such a throw.
- **A report that goes under the controls is mostly out of the window.** Copy Job 7 to Yours, add a
  post 2 m high at 5 m, and throw 59/90/0. Only the report's heading shows. The rest has to be
  scrolled to, and that's where Hint and "That beat par" go.
