# Reviews

## 2027-01-09, of bad8d35

Tried on the released site, in headless Chromium 156:

- 113 random feedings, keepings, lettings go, bringings back, rubbings out and reloads, with the
  bowl's bottle checked after each for the limits, kept shapes, the deep and rubbed-out drawings.
- Hand-drawn hearts, stars, eights, cups and crosses, double clicks, and a finger that leaves the
  sheet. In a full bowl, drawings that use all the ink took at most 0.6 s to feed.
- Bottles that were cut short, empty, over each limit, dated in the years 1 and 9999, or 1.3 MB.
- Pouring shapes that are nearly alike, and README.md's way to be rid of a drawing that taught one.
- Two tabs, sleeping tabs, and the browser's Back button.

That found two bugs.

### Bug 1: Back undoes all that was done to the bowl since, and a rubbed-out drawing returns

**Input**

1. On a first visit, feed "Your bowl" a cat and a boat. In that tab, go to any other page.
2. Open the site in a second tab. Rub out the cat, and wait for "has been rubbed out". Feed four
   snails, which teach two shapes.
3. Wait (3 s and a minute were tried), press Back in the first tab, and touch nothing.

**Right answer:** the bowl has the boat, the four snails and both shapes, and no cat. README.md says
that a rubbed-out drawing is nowhere in its bowl or a bottle until it's fed again, and that a kept
shape never leaves. It excuses only changes "at the same instant", and here only one tab was used
at a time.

**What it did:** within four seconds, the bowl was the cat and the boat again, in both tabs and
after a reload, with no warning. The snails and their shapes were gone, and weren't in the deep. A
new bottle had the cat in it. If the first tab stays on the site, all is well.

The same happened:

- to a shape that was kept in step 2, which was lost, and to a bowl that was emptied, which
  returned;
- with just one tab, by opening the site again in it for step 2, and then going back two pages;
- without Back, when the first tab was frozen just as it was hidden, and was later shown again (by
  DevTools' `Page.setWebLifecycleState`). One that was frozen two seconds later lost nothing.

In each case of Back, Chromium had restored the page from its back/forward cache.

### Bug 2 (minor): pouring merges two shapes that one bowl learned apart, even if both are kept

**Input:** on the sheet, which is 1000 wide, draw each of these in one stroke, clockwise from its
top left corner. Feed each three times, with that corner at (200, 200), (250, 200) and (300, 200).

1. Feed "Your bowl" a 400 × 400 square, and then a 400 × 260 box. It learns two shapes. Keep both.
2. Feed a new bowl a 400 × 330 box. It learns one shape.
3. Pour them, with the new bowl first.

**Right answer:** the third bowl has the square and the flat box as two shapes. README.md says that
"two shapes which one bowl learned apart stay apart", and there's room for nine.

**What it did:** the third bowl had one learned shape, the 400 × 330 box, marked as kept, and an
empty deep. With "Your bowl" first, it had the square and the flat box. The parents lost nothing.

### For the owner to decide

Each of these was seen, follows README.md, and could hurt a player.

- **A feeding destroys the oldest shape in a full deep, without a word.** The news names only the
  shape that sank. Letting go asks before the same loss. Should the news name the one that's lost?
- **A bottle has drawings that Drawings doesn't list.** After 24 more feedings, a teapot that taught
  a shape is off the list, so it can't be picked or rubbed out, but it's still in the bottle. The
  bowl from the random run had 11 such. They show only in their shapes' dialogs.
- **A drawing that taught a shape can't be rubbed out** (README.md's open question). The way round
  works, but the third bowl lacks those shapes, and the first still has the drawing.
- **Of two tabs' feedings 0.1 s apart, one is lost.** At 0.5 s apart, both were kept.
- **A double click on "Feed the sea" feeds twice.** On a third snail it taught two shapes, and the
  news named only the second. In a full bowl, each new shape sinks another.

## 2027-01-09, a second look, of 9b14a36

The code is the same as above. Tried on the released site, in headless Chromium 156:

- 24 everyday doodles, six times each, such as lines gone over twice, shading, stick figures and
  tiny faces. Then 100 tracings of the stencils in one bowl.
- Storage that fills and is freed, a browser killed just after "has been rubbed out", plain HTTP,
  and a shelf of 32 bowls, which loaded in under a second.
- Two tabs that save different bowls at once, and one that loads while the other saves.
- Well-formed but odd bottles, with shapes of no size, repeated shapes or unlike pieces. Each was
  fed and poured, and had a shape let go and brought back. Odd names were bottled and opened again.
- Phones on their sides, what a double tap would hit in a dialog, a held Enter, and Ctrl+Z in a name.

That found three more bugs, and no panic.

### Bug 3: a tab that once failed to save later undoes all that was done in another

**Input**

1. On a first visit, feed "Your bowl" a cat and a boat. Both are saved.
2. Let storage fill. (DevTools' `Storage.overrideQuotaForOrigin` gave the site 120,000 bytes, from
   before step 1.) Only open "Raised on teapots" and "Your bowl" in turn, until the page says "Your
   changes couldn't be saved on this device". That took two rounds. Leave the tab in the background.
3. Free the storage, wait 35 s, and open the site in a second tab. In "Your bowl", rub out the cat,
   and wait for "has been rubbed out". Feed four snails, and keep one of the two shapes they teach.
4. A minute later, switch to the first tab, and touch nothing.

**Right answer:** the bowl has the boat, the four snails and both shapes, and no cat. The second tab
saved all that without a warning, and the player changed nothing in the first after step 1. A kept
shape never leaves, and a rubbed-out drawing is nowhere in its bowl or a bottle until it's fed again.

**What it did:** within four seconds, the bowl was the cat and the boat again, and the first tab's
warning had gone. It was the same in every tab, and after a reload. A new bottle had the cat, no
learned shapes and an empty deep. With room in storage throughout, the same feedings and rubbing out
were kept.

The loss is the same as in bug 1, but it needs no Back and no frozen tab, so try both after a fix.

### Bug 4 (minor): on a small phone held sideways, the sheet blocks the way to "Feed the sea"

**Input:** on a touch screen of 667 × 375 or 640 × 360, scroll down to the sheet, and swipe on to
reach the button.

**Right answer:** the player can see the whole sheet and get to its buttons, as when the phone is
upright. The page is meant to work on a phone.

**What it did:** the sheet was over 600 pixels tall, so at most three fifths of it showed, and it
filled the width of the screen. Each swipe drew a line on the drawing, and didn't scroll. Feed, Undo
and Clear were below it, and were reached only by swiping in the 16-pixel margin at its side.

### Bug 5 (minor): a first visit in two windows at once gives two of each bowl, with the same names

**Input:** in a new browser profile, open the site in two windows at the same moment.

**Right answer:** both show the same shelf, and no name is on it twice. README.md says that a name
that's in use gets a number, on the shelf too.

**What it did:** in all 11 tries, the shelf had four bowls, with "Your bowl" and "Raised on teapots"
twice each. In six, one window listed only two of them. A reload showed all four. Nothing was lost.

### For the owner to decide

Each of these was seen, and could hurt a player.

- **A full bowl doesn't change slowly.** It was fed the six stencils at random. From the 26th feeding
  to the 100th, 56 of 75 sank a shape, often to learn again one that had just sunk. So a shape lasts
  only about twelve feedings in the deep. SPEC.md says "slowly growing".
- **A bottle has its bowl's old names.** A bowl called "Secret" learned a shape, was renamed "Gift",
  and was bottled. Whoever opens it sees "Fed to “Secret”", and the page has no way to change that.
- **A line that's gone over twice, or a circle drawn twice round or in two halves, is learned as a
  new shape.** In the foam it looks just like the Reed or the Bubble, and it takes one of nine places.
- **A triangle 40 wide gets no copy at all,** though a tap does. README.md's limits don't say so.
- **A phone's shelf cuts off the numbers that tell bowls apart.** At 390 pixels, "Mixed waters" and
  its 2 and 3 all read "Mixed w…", and "New bowl 2" and 3 both read "New bo…".
