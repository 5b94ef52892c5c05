# A Bowl of Living Sea

This web page is a toy in which you keep a small ocean. You feed it drawings, and it raises a foamy
copy of each one out of the few shapes that it knows. It learns the pieces that you keep drawing, so
a sea that's raised on teapots gives everyone handles. It dreams while you're away, and you can pour
two bowls together to start a third. Your bowls stay in your browser, and nothing is sent anywhere.

## Running it

You need Stet, and Node 22.15 or later. Run this here, and open http://127.0.0.1:8080.

    stet run --watch

`stet release` writes the site to site/dist. `stet prove` checks the proofs, and
`stet test --scripts` runs the tests, which need Chromium. Stet's pages are experimental, and this
one has been tried only in Chromium.

## Teaching it a shape

1. Open the **⋯** menu, and choose **Fill a new bowl**. The new sea knows three shapes.
2. Under **Or trace something**, press the teapot, and then press **Feed the sea**. A copy rises,
   and the caption says which shapes it's made of and how much of the drawing each explains. Some of
   its pieces appear under **Stirring in the water**, marked "seen 1 of 3".
3. Press the teapot and **Feed the sea** twice more. Trace it afresh each time, since the sea learns
   only from different drawings.
4. The caption now says "It has learned a new shape", and gives it a name, which varies. Press **See
   where it came from** to see your three teapots, with the pot and its handle marked in each.

You can teach it your own drawings in the same way. The notes beside the bowl have four tabs.

- **Shapes** has the vocabulary, and up to four pieces of the latest drawing that aren't learned
  yet. Point at a shape, or tab to it, to find it in the foam. Click it to see its drawings, to
  rename it, to **Keep it safe** or to **Let it go**.
- **Drawings** copies an old drawing again with today's shapes, or lets you **Rub it out**.
- **Dreams** has what the sea dreamed while you were away.
- **The deep** has the shapes that have sunk. Click one to see its drawings or to **Bring it back**.

To try **Pour two together**, use "Raised on teapots", which a first visit puts on the shelf. The
**⋯** menu also renames and empties bowls, and saves one as a *bottle*, a file to swap with a
friend.

## What's proved, and what's only tested

Each item begins with what's proved, which the claims in the code state exactly.

- **Copies.** A copy and its foam are built only from the vocabulary's shapes. Each piece is the
  best on offer, and is credited only with new ink that it passes near. Picking out a stroke's
  parts, fitting shapes to them, and crediting a piece with all of its ink are only tested.
- **Learning.** A feeding teaches a shape exactly when a new piece recurs and doesn't blend into a
  known one. The new shape keeps the three drawings that taught it, its outline is the mean of their
  pieces, and open pieces never teach a closed shape. What looks alike, what counts as closed, which
  parts and pairs count as new, and that the mean runs close to its pieces are only tested.
- **The vocabulary and the deep.** Their limits always hold, and a kept shape never leaves. Love
  moves by its rule, the right shape sinks, and none leaves the deep unreported. Keeping, letting go
  and bringing back change only what their rules say, and are refused only for the reasons given
  below. A shape gets a name of its own. A newly learned shape's love and the names of bowls are
  only tested.
- **Rubbing out.** The drawing is then nowhere in the bowl, nothing else changes, and only feeding
  it puts it back. It's refused only for a drawing that taught one of the bowl's shapes, or has
  gone. The bottle's file is only tested.
- **Pouring.** Every learned shape of each parent is in the third bowl or its deep, or else one is
  that looks like it and like no other shape of that parent. For a kept shape, that one isn't in
  the deep. The marks and the remembered drawings follow their rules. Taking turns, which look-alike
  gives way, and the deep's order and lack of repeats are only tested.
- **Dreams.** A bowl that's woken has the right number, and only a visit restarts its clock. That
  visits which are saved apart give the same dreams, and that the page wakes it, are only tested.
- **Saving and asking.** One function writes bowls, and only after reading the file again. What
  needs a yes is done only after one. Both proofs rest on Stet's experimental model of a page.
  What's done with the file that was read, and that the yes was to the right question, are only
  tested.

The proofs are about calls that return, so they don't rule out a panic. They're about one tab's copy
of a bowl, and take distances and means as floating point works them out. Everything else is only
tested, including the pen, double presses, full storage, other tabs, and all that the page shows.

## The rules

Distances are on a sheet that's 1000 wide. Ink is counted in *specks*, which the pen lays 12 apart.

### Drawing and feeding

- A drawing has at most 40 strokes, and about eleven sheet-widths of ink.
- The sea remembers its last 24 drawings. The very same drawing counts once, however often it's fed,
  though each **Feed it again** still moves love and can teach a shape that was already ripe.
- A double click or tap feeds once, and keeps or stops keeping a shape once. **Feed it again** also
  ignores any press within half a second of feeding that drawing to that bowl, but never a different
  drawing or bowl. In that half second, a second tap on the same spot leaves no ink, should the
  sheet have scrolled under it.
- The sheet is never too tall to show with its buttons. On a phone that's held sideways, the bowl is
  beside it.

### Copies

- A copy is built solely from its bowl's shapes, and its foam runs along those and nothing else, as
  a dream's does. A piece can move, turn, resize or mirror a shape, but can't bend it.
- Every shape is tried on each whole stroke and on each other part that the sea picks out, and every
  close fit is on offer. A pair of strokes only takes a shape that has two curves.
- The sea keeps taking the offer that explains the most ink that's left, with ties to the
  better-loved shape. A piece explains the specks that are within 22 of it and run within about 40°
  of it, and no speck is counted twice.
- At least three specks of a piece, and more than half of it, must be new ink. The rest may overhang
  the drawing, which is where the handles come from. A copy stops at 14 pieces, or when no such
  offer is left.

### Learning

- A feeding teaches a shape when a new piece of its drawing has two more *sightings*, in other
  drawings that the sea remembers, unless the three blend into a shape that it knows. It teaches at
  most one. A piece that resembles a known shape isn't new, and isn't a sighting.
- A piece is a stroke, a part of one between corners, or a pair of strokes that touch or cross,
  however they were drawn. Any whole stroke of 12 specks or more counts. So do any two that come
  within 30 of each other, if the shorter has 12 specks and is at least a fifth of the longer. In a
  crowded drawing, only the 32 largest pieces count, of which up to ten are pairs.
- A stroke that's in a known pair starts no other, so a pot that has its handle isn't learned again
  with its spout.
- A shape has no outline of its own. It always keeps its three drawings, with a piece marked in
  each, and its outline is the mean of those pieces. If an older bowl took a wide gap for a closed
  loop, and that piece no longer lines up with the newest, it's shown but left out of the outline.
- A piece that was drawn open is learned open and whole, whichever way the pen went, in older bowls
  too. It's closed if each end comes back to the fifth of it at the other end, leaving a gap that's
  less than a third of the loop's width from any side, with no coil running through it. So a ring
  may stop about a tenth of a turn short, or run about a third of a turn past its start, and a U is
  open however tall it is.

### The vocabulary

- It has at most 12 shapes. The first three are the Reed, the Swell and the Bubble, which are a
  line, a bend and a ring. They're never forgotten, and can't be kept or let go.
- Each feeding first moves every learned shape's *love* an eighth of the way to the share of the
  drawing that it explains. A new shape's love is 30 out of 100.
- In a full bowl, a new shape takes the place and color of the least loved learned shape that isn't
  kept, or of the first listed among equals. That one's card says "next to go", though a feeding
  moves love first and so may take another. Otherwise a new shape is listed last, in the color last
  freed.
- A bowl can keep four shapes safe, and a kept shape never leaves it or can be let go. Its love
  moves like any other's, and it gets no favor in copies or dreams.
- A shape or a bowl whose name is in use gets a number, as in "Reed 2". Names in the deep aren't in
  use, and names that an older version saved twice stay until they're renamed. A name that's typed
  is trimmed, and a blank one isn't used.

### The deep

- A shape that's forgotten or let go sinks to the deep with its name and its drawings. It has no
  color there, can't be renamed, and nothing is built from it. Its dreams fade for good. The other
  shapes and dreams look as they did, though the shapes after one that's let go move up the list.
- The deep has the last nine, newest first, and a tenth pushes the oldest out for good. If a feeding
  does that, its news names the shape that's lost.
- A shape that's brought back joins the vocabulary as a new one does, unkept and with the same three
  drawings. In a full bowl it swaps with the next to go, whose name is then free, and nothing is
  lost from the deep. It's refused if it looks like any shape that the sea knows, even the next to
  go or one of the first three, and the page names that shape.
- Keeping, letting go, bringing back and rubbing out aren't feedings or visits. They change no other
  shape's love, no other drawing, and none of the dreams that the sea is owed.

### Dreams

- A sea dreams once for each ten minutes that it's left alone, up to four times, and keeps eight
  dreams. They turn up at its next visit, and not while the page sits on the screen. Opening it,
  feeding it or coming back to its tab is a visit, and starts the ten minutes afresh.
- Daydreams aren't kept, and the one on show is dreamed afresh if the vocabulary changes.

### Rubbing out

- It takes the picked drawing, which is the one whose copy is on show, out of the bowl and its later
  bottles until it's fed again. The drawing is no longer a sighting, so that feeding would be a
  first meeting. The others keep their order and dates, and no older one returns. The sheet, other
  bowls and older bottles are left alone.
- Every tab that showed its copy then copies the latest drawing that's left, or daydreams. A bowl
  with none left says that it remembers no drawings, as does one that was never fed.
- It's refused while a shape that the drawing taught is in the bowl, even in the deep, and the page
  names those shapes. To give such a bowl away without the drawing, let them go, pour the bowl with
  a new one, and rub the drawing out of the third.
- The news says that it's rubbed out only once that's saved, and warns if it can't be.

### Pouring

- The parents stay as they were. They take turns, and each gives its kept shapes and then its
  others, best loved first. Each shape comes with its love and its drawings.
- Pouring never makes one shape out of two that one bowl learned apart. A shape, even a kept one,
  gives way to its look-alikes in the other bowl, unless one of them also looks like another shape
  in its own. If two would give way to each other, the one that's given first stays, with its name,
  love and drawings. One that gives way to several gives its turn to the first of them. So a box in
  between gives way to a square and a flat box, and in any worse tangle they all stay, with their
  own marks. The very same shape is never there twice.
- A shape counts as kept if either parent kept it, or kept one that gave way to it. The four best
  loved of those stay kept, with ties to the first listed.
- Shapes that find no room start the third bowl's deep, best loved first and then in the order that
  they were given. There's always room for a kept shape and for each parent's first four, or for one
  that they give way to. The parents' deeps aren't poured.
- The third bowl remembers each of its parents' drawings once, up to 24, and always has the latest
  twelve of each.

### Asking first

The page asks before it empties a bowl, rubs out a drawing, or lets a shape go that would push
another out of the deep, which it names. A yes is only for what was asked about. If another tab
changes which shape would be lost, the page asks again. If the drawing has gone or taught a shape
meanwhile, it rubs nothing out and says so, and if its bowl is emptied, the question goes.

### Saving and bottles

- Saved work is never undone by a tab with an older copy of the bowl. Looking at a bowl never writes
  it, since visits and their dreams are saved apart, and a change is written only over the copy that
  it was made from.
- A change that can't be saved waits, and is tried every five seconds. If another tab changes or
  empties that bowl meanwhile, the change is dropped and the page says so. A visit that can't be
  saved gets no warning, and the sea is still owed its dreams.
- A bowl's marks and its deep are saved and bottled with it. An older bowl or bottle opens with
  neither.
- A bowl is checked whenever it's read. It's damaged if it has too many shapes, kept shapes or
  sunken ones, or if a shape lacks three different drawings with a piece that lies within each. A
  damaged bottle is refused, and so is one of over 4,000,000 bytes. A damaged saved bowl is reported
  and left as it is.

### Other tabs

- A shape's dialog and news stay with it if another tab moves it, and close if that tab sinks it or
  brings it back. The news of a rubbing out goes if another tab's feeding or save brings the drawing
  back.
- A copy also stops showing if another tab pushes its drawing out of the last 24, since this tab
  can't always tell that from a rubbing out.
- The page pours the two bowls that it names, however the shelf changes. If one is emptied, it asks
  for another, and pours nothing until that's picked.

## Limits

- An unfed sketch doesn't outlast a reload.
- A pentagon or a hexagon isn't learned. The sea takes each for a Bubble, and patches its copy with
  other pieces. A stricter eye would learn careless rings too.
- An outline has only 32 points, so a long stroke loses detail. A zigzag's sharpest tips are
  blunted, a spiral of five turns has corners, and the copy of a spring of eight coils or a zigzag
  of eight teeth still takes six pieces or more once it's learned.
- The sea can't know what was meant. A C or a horseshoe with a narrow mouth is closed, and a
  careless loop with a wide gap is left open.
- A retraced line or ring may be learned as a new shape, and a tiny drawing may get no copy.
- On a varied diet, a full bowl changes its unkept shapes quickly.
- Rubbing out takes just one drawing. Another that has some of the same strokes, as when more was
  added to the sheet after an Undo, has to be rubbed out too.
- A bottle holds the drawings that taught its shapes, even those that Drawings no longer lists, and
  the names that the bowl had then. Nothing checks that a friend's bottle tells the truth about who
  drew what, or that a shape's three pieces are alike.
- Two tabs' changes within a second may still race, and a first visit in two windows at once may
  fill the shelf twice.
- A phone's shelf cuts long names short.
- The keyboard can't draw. It can trace stencils, and do all the rest.

## The code

It's all in site/src.

- **rules/** has the sea itself, with no vars or views. Start at bowl.stet, whose parts in bowl/
  each have one subject. mixing.stet has the rule for pouring, with its specs and lemmas in mixing/.
- **state/** has what the page knows. `storeroom` saves the bowls, `shelf` has the open one, and
  `desk` has the sheet. `stage` has what's on show, `news` what has just happened, and `examined`
  the shape whose dialog is open. `commands` has what the player does, `visiting` what happens by
  itself, and `attention` the focus and scrolling.
- **scene/** paints the canvas, and **views/** has the markup.
- **The page tests** are beside app.stet, with a file for each subject and their shared steps in
  visitor.tests. The rules' tests are in rules/, and share samples.tests and letters.tests. At the
  project's top, test/old_tabs.mjs tries Back and frozen tabs in Chromium.

Spec functions and the tests' plain models stay apart from the code that they check, however alike
they look, so that one slip can't change both.

The page uses Stet's look, dialogs, menus, tabs, tooltips, shortcuts, icons, relative times, undo
and file button. It uses toasts only for trouble with saving, since news belongs in the caption,
beside the foam that it's about. It leaves out `storage.records`, which saves a change that has
waited over whatever is there by then. It leaves out the upload queue, since a bottle is read on the
spot and never sent.
