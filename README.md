# The Paper Frog Pond

This is a web page for breeding folded paper creatures whose genes are their creases. Each one is a
colored square and a list of up to twelve straight folds, and its shape is whatever those folds
really make. You care for the creatures, pair them, and unfold a child to see what it took from each
ancestor. You can also fold a founder of your own, breed for eight ribbons, and print a craft sheet
to fold any creature from real paper. It's all saved in your browser.

## Start it, and breed a child

The page is written in Stet, whose pages are experimental, and it has only been tried in Chromium.
Run this in the project's folder, and open http://127.0.0.1:8080.

    stet run --watch

A new pond has six creatures, with Pip on the card. If you've played before, use a private window.

1. Click **Pair**. Both parents have to be dry and fed, as Pip and Moss are for the first two
   minutes. After that, click **Feed** or **Dry out** on the card of whoever needs it.
2. Choose **Moss** as the partner. The first of their three children scores 41 for Hop, 40 for Float
   and 61 for Catch, and its card says "Folds: 2 from Moss, 5 from Pip".
3. Leave that child chosen, and click **Set afloat**. The page says "Tuck is afloat, and wins 1
   ribbon: Firstborn."
4. Click **Unfold**, and Tuck opens step by step into its square. Steps 1 to 3 are red and "from
   Pinch, through Pip". Steps 4 and 5 are violet and "from Stilts, through Pip". Steps 6 and 7 are
   green and "from Moss".

From there, **Fold it for real** opens Tuck's craft sheet. Back at the pond, **Fold your own** opens
a mat where you fold a founder by dragging the paper, and **Album** lists everyone you've kept.
There you can press a creature into the album to make room in the pond, return it later, or let it
go for good.

## What is proved, and what is only tested

The main rules of folding, inheritance, the album and the craft sheet's steps are proved, for every
list of folds and every album. Below, each of them is marked *Proved*, with the files that have its
claims. The proofs share three gaps:

- They're about the album and pond that one tab holds, and how two copies are merged. Saving those,
  and merging them at the right moments, are only tested.
- They cover what's worked out. What the page then draws or writes, names included, is only tested.
- They say nothing about a calculation that crashes or never ends.

A rule with no mark rests on tests alone. That goes for life in the water, measuring a shape,
mutations, names, the mat, the pictures and the dialogs. It's also only tested that a layer is one
connected piece, which is why a flap takes no stray paper and its outline is exact.

Scripts try printing, forced colors, a pen, and two real windows with a storage that's really full.
But nobody has put a sheet through a printer, or folded one. Touch is only emulated, and wide names
are only tried in the fonts of the machine that runs the tests.

The style sheets are neither proved nor tested, apart from fitting a phone, forced colors, printing
and marking a skipped step. For those marks, the tests see that the right rules match the right
elements. They can't see the pixels, or a stronger rule that overrides one.

## What must always hold

The first four of these come from the brief, which is SPEC.md.

1. **Folding never adds or loses paper, or tears it.** The square is one piece, made of 512 small
   triangles. Each keeps its size and stays joined to its neighbors, and no two are ever in the same
   place on the same layer. *Proved in paper, sheet and grid.*
2. **Unfolding always returns the original square,** by way of each stage that the folding went
   through. *Proved in paper.*
3. **A fold is skipped and marked just when it misses, or crosses more than six layers at one
   place.** It misses when all the paper is on one side of its line. A skipped step has the right
   reason, and leaves the paper as it was. *Proved in paper,* but the marks are only tested.
4. **Every crease belongs to exactly one step** in the creature's list. No step has a crease where
   the paper is flat, and a step leaves one just when its fold is made. *Proved in paper and
   creature.*
5. **Someone who follows a craft sheet with real paper gets the creature that's in the pond,** with
   the same outline and its layers in the same order. Each step starts with the paper as the earlier
   ones leave it, and folding just the paper that it picks out gives the next. A step is left out
   just when it leaves no crease. *Proved in craft and paper,* but it's only tested that no paper
   has to pass through a bend.
6. **Every crease is on the sheet's square exactly once,** with the step that made it, and nothing
   is marked where the paper is flat. It's a mountain or a valley just as its step bends it, and as
   the finished paper is bent there. *Proved in cutout, runs and craft,* but that relies on knowing
   which layers lie face up, which is only tested.
7. **Looking at a sheet or printing it never changes a creature, the album or a ribbon.**
8. **A creature is let go only while it's pressed, and only when the player has said yes to that
   very creature.** *Proved in colony,* but it's only tested that it takes a yes.
9. **One that has been let go never comes back** to the pond or the album's list, in any tab or
   after a reload. *Proved in colony and merging,* for all that one tab does and for a merge. Other
   tabs and reloads are only tested, and the limits under "Saving, and other tabs" can bring it
   back.
10. **A creature that's set afloat is saved as soon as there's room,** with its own parents and
    creases, or the page says that it's lost.
11. **A window that nobody touches never undoes what the player did in another.**

## The other rules

### The paper

- A fold runs along the edges of the square's triangles: across, down or at 45°. So nothing is ever
  rounded, but there are no other angles.
- A fold's line has to pass within eight cells, across and down, of where the square's middle began.
  Paper can be folded out beyond that, but a drag out there is refused. The owner has settled this.
- A fold takes the whole stack over, the whole stack behind, or just the top flap. One that's made
  moves just the paper that it lifts. *Proved in paper.*
- A flap never passes through paper that lies on it. It starts with the top layer nearest to where
  the fold's line is placed. On the side that's lifted, it takes every layer that's joined to the
  flap or lies on it, and no others. *Proved in flap and fold.* The owner has accepted that on the
  mat, this may not be the paper that's dragged.

### Life in the pond

- Hop grows with the layers in the back half, and shrinks with the area. Float grows with the area,
  and Catch with the nooks between the limbs. A shape that's better in that way never scores less,
  if the rest of it is the same. *Proved in traits.*
- A lopsided creature veers to its heavy side. Float slows soaking, and Catch is how far off a crumb
  can be caught.
- Click the water to drop crumbs, or press Feed. Drag a soggy creature onto the stone, or press Dry
  out.
- Nobody dies or changes shape as time passes. *Proved in pond.*
- The pond stands still while a dialog is open, or the page is out of sight.

### Pairing

- A creature is Ready just when it's not soggy, hungry or drying, and the cost of a child always
  leaves it hungry. *Proved in swimmer and condition,* but it's only tested that both parents have
  to be Ready, and that both pay.
- A child's list is a mix, which is a start of one parent's list, a stretch of the other's and an
  end of the first's, cut short at twelve. It may then alter, add or drop a fold, and one that it
  alters or adds is its own. A fold and the mirror image that follows it usually travel together.
- Every child has two different parents and a fold from each, though that fold may be skipped. In a
  litter, its back is the color of the parent that's named second, and its face isn't. *Proved in
  album and breeding.* Its face is usually the other parent's color.
- A litter has three children with different lists. One that lacks a parent's crease comes last, and
  is offered only when every mix with a crease from both is in the litter already. The parents that
  it lacks are found correctly. *Proved in breeding and creature.* Its card names them.
- Ruling out every mix takes a moment for short lists, and up to eight seconds for two of twelve
  folds that never meet each other's paper. The owner has accepted that.
- A litter favors children that have limbs and few skipped folds, and failing that, shapes that
  differ. A pair's litter stays the same until someone new joins the album.
- You keep one child. Backing out of a pairing forgets the name that was typed.

### Credit and ribbons

- A fold's author is the creature itself or an ancestor, who has that very fold and didn't inherit
  it. *Proved in album.*
- Each step gets its author's color, and no two authors in a sheet share one. It's the color of the
  author's paper, unless an older author in that sheet has the same paper. *Proved in album and
  dye.*
- The owner has decided that a skipped fold is inherited, but earns no credit. Litters, ribbons and
  the key to a creature's creases count only the folds that are made, and the key lists the skipped
  apart. An unfolding strikes such a step through, dots its ring and dashes its line.
- A ribbon goes to the first child you keep that does its task, and stays with it. Patchwork and
  Heirloom go by the folds that leave a crease. *Proved in ribbons and colony,* but four ribbons go
  by scores, and measuring those is only tested. Each ribbon can be won.

### The mat

- A fold that would be skipped is refused. As the owner has decided, Undo takes back the last fold
  that was made, and any preview with it.
- Set afloat takes the creature that the mat shows, with the same picture and scores. That includes
  a fold that's only being previewed, with its twin, unless the fold would be refused.
- A half-folded founder is saved with its color and name, and is the same in every tab.

### The album, and letting go

- The pond holds at most ten, each once. Pressing a creature into the album or returning it moves
  nobody else in or out. The album lists everyone who hasn't been let go, once each. *Proved in
  colony.*
- A pressed creature comes back as damp and as fed as it left.
- No two creatures in the album share a name. Case, spacing and invisible characters don't make a
  name new.
- The question before letting go shows the creature, and Keep has the focus. It closes if another
  tab returns that creature to the pond or lets it go.
- Letting go has no undo. The creature's unfolding and craft sheet close, and an Undo that's still
  on offer for pressing it goes too.
- Letting go leaves the pond, the ribbons and everyone's folds as they were. *Proved in colony.* The
  creature is still named as a parent, an author and a winner, but can't be unfolded from there, and
  a search for its name still finds its children. So its record stays, and the owner has accepted
  that letting go frees no storage.
- Its name is free again, and a newcomer who takes it gets nothing else of the old one's. From then
  on the old one is written with a number, as in "Child of Pinch the 1st and Stilts".
- An empty album says so, and stays empty until the player folds someone.

### The craft sheet

- The square's side is 12, 15 or 18 cm. It starts at 15, and the choice is saved, for every creature
  and every tab.
- The square shows the face side, unmirrored, with the "top" corner at its upper left and its
  creases in their ancestors' colors. A valley is dashed and a mountain is dash-dot. Each made step
  is numbered on its longest crease and on any other long one, and no number covers another.
- A step's layers are the most that it creases at one place. Its distance runs at right angles from
  the line to the farthest paper that moves. Lengths are to the nearest millimeter, and a half
  rounds up. *Proved in craft and ruler,* but putting those together in a caption, and the
  creature's width and height, are only tested. A skipped step has only its reason.
- The paper that moves is hatched. If a flap leaves paper lying under it, its diagram says so, and
  dots in that paper's hidden edges. Where there are none to dot, the flap is drawn a little askew.
- Each diagram shows all of the paper, at its own scale, and a fold that's still too small to follow
  gets a close-up.
- In print, on A4 or Letter held upright, the square has the first page to itself, at its true size
  and with a 5 cm ruler. The diagrams take two more at most. A browser's own settings for scale and
  margins can override that, which is what the ruler is for.
- The unfolding pauses while its sheet is open.

### Saving, and other tabs

- Tabs share the album, the residents, and how damp and fed each one is. Where they swim and where
  the crumbs lie is each tab's own, and isn't saved. So a reload takes a creature off the stone, as
  dry as it had got.
- Each window works out the passing of time for itself. When two accounts of a gauge meet, the one
  with the later care stands. A meal that the player gives, a pairing, and any drying that moves the
  gauge each count as later than all the care that the creature has had. *Proved in condition,* but
  it's only tested that a stray crumb isn't such a meal, and that windows save and compare accounts.
- If the browser has no room to save, the page says so, and says it again for each newcomer. It
  plays on, and saves within five seconds of there being room. What's waiting is lost if the tab is
  closed or reloaded first.
- Letting go can't wait for room. If it can't be saved, the creature stays in the album, and the
  page says so. So a browser that stores nothing can play, but can't let anyone go.
- A tab that's waiting follows what others save, and keeps its own changes on top. Where both can't
  stand, what was saved first wins: a name, a ribbon, the pond's last place, the square's size, or
  the mat's folds, color or name.
- Such a merge leaves every saved creature and ribbon as it was, and a newcomer that it keeps has
  its own name, colors, folds, parents and authors. *Proved in merging.*
- A newcomer whose name has been taken is lost, and so are its descendants. One that has only lost
  its place is pressed in the album. Its own tab names it, in a message that stays until it's
  dismissed.
- An Undo that's on offer for pressing an unsaved newcomer goes if another tab saves a newcomer
  first. The album can still return it.
- Whenever a save is read, the page checks each child's parents, who is credited with each fold, the
  limit of ten, that every resident and winner has a record, and that no resident has been let go.
  As the owner has decided, its names and colors, and whether its ribbons were earned, are taken on
  trust.
- The owner has accepted three limits. A save that's damaged or fails those checks gets a warning,
  and is replaced by a new pond with the first family. A browser's crash can lose the last minute.
  Two changes within milliseconds of each other can lose one.

### Phones and forced colors

- On a touch screen, a tap on the water drops crumbs, a swipe there scrolls the page, and a drag
  that starts on a creature carries it. The pond is never taller than the screen.
- At 360 px wide, no allowed name makes anything scroll sideways. A name wraps wherever it's written
  in full, apart from the label on the water, which moves in from the pond's edge instead.
- Messages may cover a button until they fade, or are dismissed. The owner has accepted that.
- With forced colors, whatever stands for an ancestor or a paper keeps its color, and the craft
  sheet stays dark on white. The rest follows the theme, and a chosen tile has the highlight round
  it.

## Working on the code

    stet test --scripts # the scripts in test/ need Python and Chromium
    stet prove
    stet release        # writes the site to site/dist

The code is all in site/src. The rules have no vars or views.

| Files | What they do |
|-|-|
| grid, sheet, fold, flap, paper | Fold and unfold the paper |
| creature, album, breeding, mutation, founders, names, colony, merging, ribbons, draft | Keep the family |
| outline, traits, condition, swimmer, pond, water | Turn a shape into behavior |
| figure, stage, dye, wording, vector, svg | Work out what to draw and say |
| craft, ruler, cutout, runs, diagram, lens | Work out the craft sheet |
| game/, keeping | Hold the page's state, and save it |
| proofs/ | Hold the lemmas that the rules rest on |
| app, and the rest | Draw the page |

A file's tests are beside it. Those that span the page are filed by subject, in care, full_storage,
loading, phone and tabs. Their shared helpers are in helpers, browsing, crafting and styles.

The page uses Stet's look, icons, dialog, toasts and data table. It leaves out tree_view, since a
family in which cousins pair isn't a tree, and a parent is one click from its child. It leaves out
extra/undo, since Undo only takes the last move off a list, and extra/gestures and zoomable, since
nothing is panned or zoomed. The question before letting go is an AlertDialog, since dialog.confirm
has no place for a picture.
