# Reviews

## 2027-01-09, of bad8d35

Tried on the released site, in headless Chromium 156:

- 113 random feedings, keepings, lettings go, bringings back, rubbings out and reloads, with the
  bowl's bottle checked after each for the limits, kept shapes, the deep and rubbed-out drawings.
- Hand-drawn hearts, stars, eights, cups and crosses, double clicks, and a finger that leaves the
  sheet. In a full bowl, drawings that use all the ink took at most 0.6 s to feed.
- Bottles that were cut short, empty, over each limit, dated in the years 1 and 9999, or 1.3 MB.
- Pouring shapes that are nearly alike, and README.md's way to be rid of a drawing that taught one.
- Two tabs, sleeping tabs, and the browser's Back button.

That found two bugs.

### Bug 1: Back undoes all that was done to the bowl since, and a rubbed-out drawing returns

**Input**

1. On a first visit, feed "Your bowl" a cat and a boat. In that tab, go to any other page.
2. Open the site in a second tab. Rub out the cat, and wait for "has been rubbed out". Feed four
   snails, which teach two shapes.
3. Wait (3 s and a minute were tried), press Back in the first tab, and touch nothing.

**Right answer:** the bowl has the boat, the four snails and both shapes, and no cat. README.md says
that a rubbed-out drawing is nowhere in its bowl or a bottle until it's fed again, and that a kept
shape never leaves. It excuses only changes "at the same instant", and here only one tab was used
at a time.

**What it did:** within four seconds, the bowl was the cat and the boat again, in both tabs and
after a reload, with no warning. The snails and their shapes were gone, and weren't in the deep. A
new bottle had the cat in it. If the first tab stays on the site, all is well.

The same happened:

- to a shape that was kept in step 2, which was lost, and to a bowl that was emptied, which
  returned;
- with just one tab, by opening the site again in it for step 2, and then going back two pages;
- without Back, when the first tab was frozen just as it was hidden, and was later shown again (by
  DevTools' `Page.setWebLifecycleState`). One that was frozen two seconds later lost nothing.

In each case of Back, Chromium had restored the page from its back/forward cache.

### Bug 2 (minor): pouring merges two shapes that one bowl learned apart, even if both are kept

**Input:** on the sheet, which is 1000 wide, draw each of these in one stroke, clockwise from its
top left corner. Feed each three times, with that corner at (200, 200), (250, 200) and (300, 200).

1. Feed "Your bowl" a 400 × 400 square, and then a 400 × 260 box. It learns two shapes. Keep both.
2. Feed a new bowl a 400 × 330 box. It learns one shape.
3. Pour them, with the new bowl first.

**Right answer:** the third bowl has the square and the flat box as two shapes. README.md says that
"two shapes which one bowl learned apart stay apart", and there's room for nine.

**What it did:** the third bowl had one learned shape, the 400 × 330 box, marked as kept, and an
empty deep. With "Your bowl" first, it had the square and the flat box. The parents lost nothing.

### For the owner to decide

Each of these was seen, follows README.md, and could hurt a player.

- **A feeding destroys the oldest shape in a full deep, without a word.** The news names only the
  shape that sank. Letting go asks before the same loss. Should the news name the one that's lost?
- **A bottle has drawings that Drawings doesn't list.** After 24 more feedings, a teapot that taught
  a shape is off the list, so it can't be picked or rubbed out, but it's still in the bottle. The
  bowl from the random run had 11 such. They show only in their shapes' dialogs.
- **A drawing that taught a shape can't be rubbed out** (README.md's open question). The way round
  works, but the third bowl lacks those shapes, and the first still has the drawing.
- **Of two tabs' feedings 0.1 s apart, one is lost.** At 0.5 s apart, both were kept.
- **A double click on "Feed the sea" feeds twice.** On a third snail it taught two shapes, and the
  news named only the second. In a full bowl, each new shape sinks another.
