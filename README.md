# A Bowl of Living Sea

A small ocean that raises a foamy copy of whatever you draw, out of the few shapes it knows. It's
born with a line, a bend and a ring. A piece that turns up in three different drawings becomes a new
shape, so a sea that's raised on teapots gives everyone handles.

    stet run --watch    # serves it at http://127.0.0.1:8080
    stet release        # writes the site to site/dist

It's written in Stet, whose pages are experimental, and has been tried only in Chromium. It needs
Node 22.15 or later to run from here, and its tests need Chromium too.

## Using it

- **Draw** on the sheet, or trace a stencil, and press **Feed the sea**. The caption says which
  shapes the copy is made of, and how much of the drawing each explains.
- **Shapes** has the vocabulary, and up to four pieces of the latest drawing that aren't learned
  yet. Point at a shape, or tab to it, to find it in the foam. Click it to see the drawings that
  taught it, to rename it, to **Keep it safe** or to **Let it go**.
- **Drawings** copies an old drawing again, with what the sea knows today. **Rub it out** takes the
  one that's picked out of the bowl for good, so that it isn't in the next bottle. It asks first.
- **Dreams** has what it dreamed while you were away.
- **The deep** has the last nine shapes to sink. Click one to see its drawings, or to **Bring it
  back**.
- **Pour two together** starts a third bowl. A first visit has a bowl that was raised on teapots, to
  try this with.
- The **⋯** menu fills, renames and empties bowls, and saves one as a file to swap with a friend.

Bowls are kept in the browser, and nothing is sent anywhere. A bowl's marks and its deep are saved
and bottled with it, and an older bowl or bottle opens with neither. A bottle with more than four
kept shapes, or more than nine in the deep, is refused as damaged.

## The rules that it keeps

Below, distances are on a sheet that's 1000 wide, and ink is counted in *specks*, which the pen lays
12 apart. A shape's *love* is a running average of how much of each drawing it explains.

**What's been saved is never undone by a tab with an older copy of the bowl.** Looking at a bowl
doesn't write it, since visits and their dreams are saved apart from it. A real change is written
only over the copy that it was made from. One that can't be saved waits, and is tried every five
seconds. If another tab changes or empties that bowl meanwhile, the saved work stands, the waiting
change is dropped, and the page says so. Two real changes within a second may still race.

- *Proved:* one function writes bowls, and only after it has read that bowl's file again. That rests
  on Stet's experimental model of a page. The other proofs are about the copy that a tab has.
- *Only tested:* what it does with what it read, and all the rest, with full storage, Back, a frozen
  tab, and two tabs at once.

**Every copy is built solely from that bowl's shapes, chosen by how much of the drawing they
explain.** A piece is only a place in the vocabulary and a pose, which can move, turn, resize or
mirror a shape but can't bend it. The sea lays each shape along stretches of the drawing, and keeps
taking the placement that explains the most ink that's left. Ties go to the better-loved shape.

- *Proved, of the choice:* every piece names a shape in the vocabulary that it was sculpted from.
  Each piece explains as much new ink as it says, no worthwhile placement on offer would have
  explained more, and one of a better-loved shape would have explained less. One is worthwhile if
  more than half of it, and at least three specks, is new ink. The copy stops only at 14 pieces, or
  when no worthwhile placement is left.
- *Proved, of the offers:* every shape is tried on each whole stroke, and on each other part that
  the sea picks out, though a pair of strokes only takes a shape that has two curves. Every fit that
  the sea measures as close is offered.
- *Proved, of the ink:* a piece is credited only with specks that are within 22 of its posed shape.
  No speck is counted twice, so a copy never explains more ink than the drawing has.
- *Proved, of the foam:* the figure that's raised for a piece is its shape, with every point moved
  by the piece's pose. The sculpture has a strand along each curve of those figures and no others,
  and is stood over the bowl all in one piece. The same holds for a dream.
- *Only tested:* which parts of a stroke are picked out, finding the pose that fits and measuring
  how close it is, a piece's length, and that a piece is credited with all the ink that it runs
  along, within about 40°. So are the caption's percentages, where the sculpture stands, that the
  bubbles settle on their strands, and that the page paints the open bowl's copy.

**The vocabulary never has more than 12 shapes.** The first three are never forgotten. Once it's
full, a new shape takes the place of the least loved learned shape that isn't kept, or of the first
listed among equals. That one's card says "next to go", though a feeding moves love first, and so
may take another.

- *Proved:* the limit, for every bowl, however it was fed or poured, and that its first three shapes
  are the Reed, the Swell and the Bubble that it was born with. A feeding adds at most one shape,
  under a name that isn't in use, and forgets one only if the vocabulary is full. Each feeding first
  moves every learned shape's love an eighth of the way to the share of the drawing that it
  explains. The shape that goes is then the least loved of the older learned ones that aren't kept,
  or the first of equals, and just the dreams that had it fade. The next to go is picked by the same
  rule, and only in a full bowl.
- *Checked whenever a bowl is read* from storage or a file: the limit.
- *Only tested:* that the first three are a line, a bend and a ring, a new shape's first love, and
  that the mark is on the right card.

**A shape never leaves its bowl while it's kept, and no bowl keeps more than four.** A kept shape's
love moves like any other's, and it gets no favor in copies or dreams. The first three can't be kept
or let go.

- *Proved:* no action on a bowl, short of emptying it, takes out a kept shape or keeps a fifth.
  Keeping is refused only for a fifth shape, and changes nothing but that shape's mark. A feeding
  moves a kept shape's love by the usual rule, and copies and dreams can't tell that it's kept.
- *Checked whenever a bowl is read:* the limit.
- *Only tested:* that the page offers neither choice for the first three.

**A shape that's forgotten or let go sinks to the deep, and nothing is built from it there.** The
deep has the last nine, newest first, and a tenth pushes the oldest out for good. Letting go asks
first if it would do that. A feeding doesn't ask, but its news names the shape that's lost. A sunken
shape's dreams fade for good. Every other dream looks as it did, and every other shape keeps its
color.

- *Proved:* the limit and the order, and that a shape sinks with its name and its three drawings.
  The vocabulary is made of the first three shapes and the learned ones alone. Letting go takes out
  just that shape. It's refused only if the shape is kept, or if it would push another out of the
  deep and that loss hasn't been agreed to. The other shapes keep their love, marks and colors. Just
  the dreams that had it fade, and the rest have the same form, shapes and colors. A feeding reports
  the shape that it pushes out of the deep, by name, and reports no other as lost.
- *Checked whenever a bowl is read:* the limit, and that each sunken shape has three drawings.
- *Only tested:* that the question or the news names the shape that's lost, that the page paints
  each shape in its color, and that it acts on the shape that was chosen, even while another tab
  moves shapes.

**A shape that's brought back has the same three drawings that taught it.** It's unkept, and has a
new shape's love. In a full bowl it swaps with the next to go, and nothing is lost from the deep.
It's refused if the sea knows a shape that looks like it. Keeping, letting go and bringing back
aren't feedings.

- *Proved:* all of that, and that it's refused for no other reason. Keeping, letting go and bringing
  back don't change the love of the shapes that stay, the drawings that the sea remembers, or how
  many dreams it will have had when it next wakes.
- *Only tested:* what looks alike, and that the page names the shape that will sink, or the one
  that's in the way.

**A piece that keeps recurring is learned.**

- *Proved:* a feeding teaches a shape exactly when a new piece of that drawing is also found in two
  other drawings among the last 24, and the three don't blend into a shape that the sea knows. A
  piece that resembles a known shape isn't a sighting. Every whole stroke of 12 specks or more that
  resembles no shape is a new piece, unless the drawing has 32 pieces to attend to.
- *Proved, of pairs:* the sea attends to any two strokes that come within 30 of each other, wherever
  they meet, if the shorter has 12 specks and is at least a fifth of the longer. That's unless the
  drawing has ten pairs, or 32 pieces, to attend to.
- *Only tested:* that the tests of likeness agree with the eye, and that a pair is the same piece
  however its strokes were drawn. So is which parts of strokes and which pairs count as new, and
  that strokes which don't touch aren't a pair.

**Each learned shape can be traced to the drawings that taught it.** A shape has no outline of its
own. It keeps three drawings with a piece marked in each, and its outline is worked out from those.

- *Proved, of the drawings:* a new shape's drawings are the one that was just fed and two that the
  bowl remembered, and the pieces marked in those two pass the sea's test of likeness with the
  first. Feeding, dreaming and renaming never change another shape's drawings. Every learned shape
  in a poured bowl has the same drawings as a shape in one of its parents.
- *Proved, of the outline:* a newly learned shape's is the mean of all three marked pieces, point by
  point, once two of them have been posed over the first. None is left out. Each point of a piece
  lies on its marked ink, or on the line that closes its loop.
- *Checked whenever a shape is made or read:* its three drawings are different, and each marked
  piece lies within its drawing. Nothing checks that a file from a friend tells the truth about who
  drew what, or that its three pieces are alike.
- *Only tested:* that a piece's points are spread along all of it, and that the pieces are posed and
  their points paired so that the mean runs close to each.

**A drawing that's rubbed out is nowhere in its bowl, or in a bottle made from it, until it's fed
again.** Only the one that was picked goes, and only after a yes. The others keep their order and
dates, and no older one returns. It's no longer a sighting, and feeding it later is a first meeting.
If its copy was on show, the latest drawing that's left is copied, or the sea daydreams. Rubbing out
isn't a feeding, and leaves the sheet, other bowls and older bottles alone.

- *Proved:* the drawing is then neither among those that the bowl remembers, nor among those that
  taught its shapes or its sunken ones. Nothing but feeding that very drawing puts it back, and a
  poured bowl has no drawing that its parents lack. The others keep their order and dates, and
  nothing else in the bowl changes, such as love or the dreams that it's owed.
- *Only tested:* that a yes means the drawing and the bowl that were picked, even while another tab
  changes them, and that the news waits for the save. So are the bottle's file, what's stirring,
  what's on show, and that the sheet and other bowls are left alone.

**A drawing can't be rubbed out while a shape that it taught is in the bowl,** even in the deep. To
give such a bowl away without it, let those shapes go, pour the bowl with a new one, which leaves
the deep behind, and rub the drawing out of the third.

- *Proved:* rubbing out is refused just for such a drawing, or for one that the bowl doesn't
  remember, and a refusal changes nothing.
- *Only tested:* that the page names those shapes.

**A poured bowl inherits from both its parents.** They take turns, and each gives its kept shapes
and then its others, best loved first. A shape that both know counts as kept if either kept it, and
the four best loved of those that count stay kept. Shapes that find no room start the new bowl's
deep, best loved first. The parents' deeps aren't poured.

**Pouring never makes one shape out of two that one bowl learned apart.** A shape gives way to its
look-alikes in the other bowl, unless one of them also looks like another shape in its own. If two
would give way to each other, the one that's given first stays. So a box in between gives way to a
square and a flat box, and hands them its mark if it was kept. In any worse tangle the look-alikes
all stay, side by side, with their own marks. The very same shape is never there twice.

- *Proved, of the shapes:* every learned shape of both parents is in the new bowl or its deep, or
  else one is that looks like it and like no other shape of that parent. It's in the deep only if
  the new bowl is full, and never if it was kept, or is among the first four that its parent gives,
  apart from any that tie with the fifth. But even a kept shape may give way to a look-alike with
  other drawings. Each shape has the love that it had in its parent. The vocabulary has no shape
  twice, and never both of two that look only like each other.
- *Proved, of the drawings:* it remembers every drawing that either parent does, unless it has 24,
  and always each parent's latest twelve. None is there twice.
- *Proved, of the marks and the deep:* just the shapes that count as kept are marked, or else the
  four best loved of them, with ties to the first listed. Each shape that found no room is in the
  deep, or one like it is, and every shape there has the drawings of one that a parent knows.
- *Only tested:* what looks alike, which shape gives way and that none does in a tangle, that the
  parents take turns, the deep's order, and that it repeats no shape. So is that the page pours the
  two bowls that it names, even while another tab changes the shelf. If a chosen bowl is emptied,
  the page asks for another, and pours nothing until one is picked.

**A piece that was drawn open is learned open and whole,** whichever way the pen went. One rule says
what counts as closed: each end of the piece comes back to the fifth of it at the other end, leaving
a gap that's less than a third of the loop's width, seen from any side, with no coil running through
it. So a ring may stop about a tenth of a turn short, or run about a third of a turn past its start,
and a U is open however tall it is. The rule can't know what was meant: a C or a horseshoe whose
mouth is under that third is closed, and a careless loop with a wider gap is left open.

- *Proved:* three pieces that count as open never teach a closed shape.
- *Only tested:* the rule itself, that an open shape runs from one end of its pieces to the other,
  and that the shapes in older bowls and bottles follow the rule too.

**A name that's in use gets a number,** as in "Reed 2". Names that were saved twice by an older
version stay until they're renamed.

- *Proved:* a shape that's learned, poured, renamed or brought back has a name that no other in its
  vocabulary has. Names in the deep don't count as in use.
- *Only tested:* the same for the bowls on the shelf.

**A sea dreams once for each ten minutes that it's left alone,** up to four times. Opening it,
feeding it or coming back to its tab wakes it, and starts the ten minutes afresh.

- *Proved:* how many dreams it has when it's woken, and that nothing but a visit restarts its clock.
- *Only tested:* that the page wakes it, and does so before a feeding, so that no dream is lost. So
  is that visits which were saved apart from the bowl give it just the dreams that waking would.

**A double click or tap feeds once.** **Feed it again** ignores the second half of a double click,
and any other press within half a second of feeding that drawing to that bowl. A different drawing
or bowl is never ignored. In that half second, a second tap on the same spot leaves no ink, should
the sheet have scrolled under it. A double click also keeps a shape, or stops keeping it, just once.
All of this is only tested.

**The page asks first** before it empties a bowl, rubs out a drawing, or lets a shape go that would
push another out of the deep.

- *Proved:* the page's function for each of those does it only after a yes. That rests on Stet's
  experimental model of a page.
- *Only tested:* that the yes was to the right question, about the right bowl, drawing or shape.

The proofs are about calls that return, and don't rule out a panic. Distances and means are as
floating point works them out. The rest is tested: the pen, what dreams look like, and what the
page and its canvas show.

## Where the brief was silent

- A piece may overhang the drawing by less than half its length. That's where the handles come from.
- A shape is a stroke, a part of one between corners, or two strokes that touch or cross. A stroke
  that's in a known pair starts no other, so a pot that has its handle isn't learned with its spout.
- A stroke's outline has 32 points, so a long one loses some detail. The sharpest tips of a zigzag
  are blunted, and a spiral of five turns has corners.
- An older bowl may have taken a wide gap for a closed loop. If that piece no longer lines up with
  the shape's newest, it's left out of the outline, and is still shown among the shape's drawings.
- The sea remembers its last 24 drawings. The very same drawing counts once as a sighting, however
  often it's fed. Each **Feed it again** still moves love, and can teach a shape that was already
  ripe, since a feeding teaches only one.
- A drawing has at most 40 strokes, and about eleven sheet-widths of ink. In a crowded one, the sea
  looks for new shapes among only the 32 largest pieces, of which up to ten are pairs.
- It dreams once for each ten minutes since it was last fed or opened, up to four times, and keeps
  eight dreams. Daydreams aren't kept, and the one on show is dreamed afresh if the vocabulary
  changes.
- When a shape is let go, the later ones move up the list. One that's learned or brought back is
  listed last, in the color that was last freed, or else takes the place and color of the one that
  sinks for it. A sunken shape has no color, and can't be renamed.
- A shape can't come back if it looks like any that the sea knows, even the next to go or one of the
  first three. It needs no number if its name belongs to the shape that it swaps with.
- Pouring leaves both parents as they were. A shape that both know is inherited once, with the name,
  love and drawings of whichever gives it first. One that gives way to several gives its turn to the
  first of them. Shapes that are loved alike sink in the order that they were given.
- A visit that can't be saved gets no warning, and the sea is then still owed its dreams.
- If another tab sinks a shape or brings it back, that shape's dialog and news close. If it changes
  which shape a yes would lose, the page asks again.
- The sheet is never too tall to show with its buttons. On a phone that's held sideways, the bowl is
  beside it.
- The drawing that's picked is the one whose copy is on show. A bowl that was never fed also says
  that it remembers no drawings.
- The news says that a drawing is rubbed out only once that's saved, and warns if it can't be. The
  news goes if the drawing comes back, by another tab's feeding or its save at the same instant.
- A yes rubs nothing out if the drawing has gone or taught a shape meanwhile, and the page says so.
  If another tab empties the bowl, the question goes.
- Every tab stops showing the copy of a drawing that's rubbed out. It does the same for one that
  another tab has pushed out of the last 24, since it can't always tell which happened.

## Limits

- An unfed sketch doesn't outlast a reload. Only what's been fed is saved.
- Dreams don't appear while the page sits on the screen. They turn up when the bowl is next opened
  or fed, or its tab is come back to.
- A pentagon or a hexagon isn't learned. The sea takes each for a Bubble, and patches its copy with
  other pieces. A stricter eye would learn careless rings too.
- A spring of eight coils, or a zigzag of eight teeth, is learned so roughly that its copy still
  takes six pieces or more, since an outline has only 32 points.
- Rubbing out takes just one drawing. Another that has some of the same strokes, as when more was
  added to the sheet after an Undo, has to be rubbed out too.
- On a varied diet, a full bowl changes its unkept shapes quickly.
- A bottle holds the drawings that taught its shapes, even those that Drawings no longer lists, and
  the names that the bowl had then.
- A retraced line or ring may be learned as a new shape, and a tiny drawing may get no copy.
- A first visit in two windows at once may fill the shelf twice.
- A phone's shelf cuts long names short.
- The keyboard can't draw. It can trace stencils, and do all the rest.

## The code

In site/src, rules/ has the sea itself, with no vars or views. Start at rules/bowl.stet. state/ has
what the page knows, scene/ paints the canvas, and views/ has the markup. The page tests are beside
app.stet. test/old_tabs.mjs tries Back and frozen tabs in Chromium, under `stet test --scripts`.

It uses Stet's look, dialogs, menus, tabs, tooltips, shortcuts, icons, relative times, undo and file
button. It uses toasts only for trouble with saving, since news belongs in the caption, beside the
foam that it's about. It leaves out `storage.records`, which saves a change that has waited over
whatever is there by then. It leaves out the upload queue, since a bottle is read on the spot and
never sent.
