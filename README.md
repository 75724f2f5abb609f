# The Paper Frog Pond

Breed folded paper creatures whose genes are their creases. Each one is a colored square and a list
of up to twelve straight folds, and its shape is whatever those folds really make.

- **Care.** Click the water to drop crumbs, or press Feed. Drag a soggy creature onto the stone, or
  press Dry out. Nobody ever dies.
- **Pair** two that are dry and fed, and keep one of their three children. There are eight ribbons
  to breed for.
- **Unfold** anyone step by step. Each crease has the color of the ancestor who introduced it.
- **Fold it for real** from any unfolding. That opens a craft sheet to print, with a square to cut
  out and a diagram for each step.
- **Fold your own** founder by dragging the paper, and breed its folds into the family.
- **The album** lists everyone you've kept. The pond holds ten, so press some into the album to
  make room. They can come back.
- **Let go** of a pressed creature, and it leaves the album for good.

It's all saved in the browser. The page is written in Stet, whose pages are experimental, and it has
only been tried in Chromium.

    stet run --watch    # serves it at http://127.0.0.1:8080
    stet test --scripts # the scripts need Python and Chromium
    stet prove
    stet release        # writes the site to site/dist

## What the owner has decided

- **A skipped fold is inherited, but earns no credit.** It stays in the list, is marked, and can be
  handed down. Litters, ribbons and the key to a creature's creases count only the folds that are made.
- **Folds keep their reach of eight cells.**
- **A save with odd names or unearned ribbons still loads.**

These limits stay as they are:

- A browser's crash can lose the last minute, and two changes within milliseconds of each other can
  lose one. Either can undo a letting go.
- A damaged save is replaced, after a warning.
- Letting go frees no storage.
- A rare pairing takes seconds.
- Messages may cover a button until they fade, or are dismissed.
- Top flap lifts the top layer at the fold's line, whichever paper is dragged.
- On the mat, Undo takes back the last fold that was made, and any preview with it.

## How the paper works

The square is cut into 512 small triangles, and a fold runs along their edges: across, down or at
45°. So a fold lays triangles exactly on triangles, and nothing is ever rounded. The price is that
there are no other angles. A fold takes the whole stack over, the whole stack behind, or just the top
flap, along with whatever is joined to it or lies on it.

## What the brief left open

- "Too many layers" is more than six, at any one place along the fold.
- A fold's line has to pass within eight cells, across and down, of where the square's middle began.
  Paper can be folded out beyond that, but a drag out there is refused.
- A fold misses if all the paper is on one side of it.
- **Hop** grows with the layers in the back half, and shrinks with the area. A lopsided creature
  veers to its heavy side. **Float** grows with the area, and slows soaking. **Catch** grows with
  the nooks between the limbs, and is how far off a crumb can be caught.
- A child takes the start of one parent's list, a stretch of the other's, and then the rest of the
  first's, up to twelve in all. It may alter, add or drop a fold. One that it alters or adds is its
  own, and has its color. A fold and the mirror image that follows it usually travel together.
- A child's back is the color of the parent that's named second, and its face is usually the first's.
- A litter has three children with different lists, each with a crease from both parents. Others
  fill it only if no start, stretch and end of the two lists gives three such children. Those come
  last, and their cards say whose crease is missing. Ruling out every mix takes a moment for short
  lists, and up to eight seconds for two of twelve folds that never meet each other's paper.
- A litter favors children that have limbs and few skipped folds, and failing that, shapes that
  differ. A pair's litter stays the same until someone new joins the album.
- An ancestor's creases are the color of its paper, unless an older one in the same sheet has that.
- Pairing leaves both parents hungry. The pond stands still while a dialog is open, or the page is
  out of sight.
- On a touch screen, a tap on the water drops crumbs, a swipe there scrolls the page, and a drag that
  starts on a creature carries it. The pond is never taller than the screen.
- Tabs share the album, the residents, and how damp and fed each one is. Where they swim and where
  the crumbs lie is each tab's own, and isn't saved. So a reload takes a creature off the stone, as
  dry as it had got.
- No two creatures in the album share a name. Case, spacing and invisible characters don't make a
  name new.
- At 360 px wide, no allowed name makes anything scroll sideways. A name wraps wherever it's written
  in full, apart from the label on the water, which moves in from the pond's edge instead.
- With forced colors, whatever stands for an ancestor or a paper keeps its color, and the craft sheet
  stays dark on white. The rest follows the theme, and a chosen tile has the highlight round it.
- A half-folded founder is saved with its color and name, and is the same in every tab. Backing out
  of a pairing forgets the name that was typed.
- Set afloat takes the creature that the mat shows. That includes a fold that's only being previewed,
  with its twin, unless the fold would be refused.
- A pressed creature comes back as damp and as fed as it left.

## Saving, and other tabs

These must always hold:

- A creature that's set afloat is saved as soon as there's room, with its own parents and creases, or
  the page says that it's lost.
- A window that nobody touches never undoes what the player did in another.

And it works like this:

- Each window works out the passing of time for itself, but a creature's latest meal, drying or
  pairing outranks that. A stray crumb isn't a meal that the player gave.
- If the browser has no room to save, the page says so, and says it again for each newcomer. It
  plays on, and saves within five seconds of there being room. What's waiting is lost if the tab is
  closed or reloaded first. A browser that stores nothing can still play, but can't let anyone go.
- Meanwhile the tab follows what others save, and keeps its own changes on top. Where both can't
  stand, what was saved first wins: a name, a ribbon, the pond's last place, the square's size, or the
  mat's folds, color or name.
- A newcomer whose name has been taken is lost, and so are its descendants. One that has only lost its
  place is pressed in the album. Its own tab names it, in a message that stays until it's dismissed.
- An Undo that's on offer for pressing an unsaved newcomer goes if another tab saves a newcomer first.
  The album can still return it.

## Letting go

These must always hold:

- A creature is let go only while it's pressed, and only when the player has said yes to that very
  creature.
- One that has been let go never comes back to the pond or the album's list, in any tab or after a
  reload.

And it works like this:

- The question shows the creature, and Keep has the focus. It closes if another tab returns that
  creature to the pond or lets it go. Its unfolding and craft sheet close once it's gone.
- There's no undo, so an Undo that's still on offer for pressing it goes too.
- If the browser can't save, the creature stays in the album, and the page says so.
- Its descendants and its ribbons don't change. It's still named as a parent, as the author of its
  creases and as a winner, but it can't be unfolded from there. So its record stays in the save, and
  a search for its name still finds its children.
- Its name is free again, and a newcomer who takes it gets nothing else of the old one's. From then
  on the old one is written with a number, as in "Child of Pinch the 1st and Stilts".
- An empty album says so, and stays empty until the player folds someone.

## The craft sheet

These must always hold:

- Someone who follows the sheet with real paper gets the creature that's in the pond: the same
  outline, with its layers in the same order.
- Every crease is on the square exactly once, and is marked mountain or valley just as the finished
  paper is bent there.
- Looking at a sheet or printing it never changes a creature, the album or a ribbon.

And it works like this:

- The square's side is 12, 15 or 18 cm. It starts at 15, and the choice is saved, for every creature
  and every tab. Measurements are to the nearest millimeter, and a half rounds up.
- The square shows the face side, with the "top" corner at its upper left. A valley is dashed and a
  mountain is dash-dot. Each made step is numbered on its longest crease, and on any other long one.
- A caption's layers are the most that the fold creases at one place. Its distance runs at right
  angles from the line to the farthest paper that moves. A skipped step has only its reason.
- The paper that moves is hatched. If a flap leaves paper lying under it, its diagram says so, and
  dots in that paper's hidden edges. Where there are none to dot, the flap is drawn a little askew.
- Each diagram has its own scale, and a fold that's still too small to follow gets a close-up.
- In print, on A4 or Letter held upright, the square has the first page to itself, at its true size
  and with a 5 cm ruler. The diagrams take two more at most. A browser's own settings for scale and
  margins can override that, which is what the ruler is for.
- The unfolding pauses while its sheet is open.

## The rules, and how they're kept

**Proved,** for every list of folds and every album. The proofs share three gaps:

- They're about the album and pond that one tab holds, and how two copies are merged. Saving those,
  and merging them at the right moments, are only tested.
- They cover what's worked out. What the page then draws or writes, names included, is only tested.
- They say nothing about a calculation that crashes or never ends.

The paper:

- **Folding never adds or loses paper, or tears it.** The square is one piece, made of 512 triangles.
  Each keeps its size and stays joined to its neighbors, and no two are ever in the same place on
  the same layer. (paper.stet, sheet.stet, grid.stet)
- **Unfolding always returns the original square,** by way of each stage that the folding went
  through. (paper.stet)
- **A fold is skipped just when it misses, or crosses more than six layers at one place.** It misses
  when all the paper is on one side of its line. A skipped step has the right reason, and leaves the
  paper as it was. Any other fold moves just the paper that it lifts. (paper.stet)
- **A flap never passes through paper that lies on it.** It starts with the top layer nearest to
  where the fold is placed. On the side that's lifted, it takes every layer that's joined to the flap
  or lies on it, and no others. (flap.stet, fold.stet)
- **Every crease belongs to exactly one step** in the creature's list, and no step has a crease where
  the paper is flat. A step leaves a crease just when its fold is made. (paper.stet, creature.stet)

The family:

- **A fold is credited to the right creature.** Its author is the creature itself or an ancestor, who
  has that very fold and didn't inherit it. (album.stet)
- **Each step gets its author's color,** and no two authors in a sheet share one. It's the color of
  the author's paper, unless an older author in that sheet has the same paper. (album.stet, dye.stet)
- **Every child has two different parents, and a fold from each,** though that fold may be skipped.
  In a litter, its back is its second parent's color, and its face isn't. (album.stet, breeding.stet)
- **A litter's three children have different lists, and a crease from each parent if they can.** A
  child that lacks one comes last, and the parents that it lacks are found correctly. It's offered
  only when every mix with a crease from both is in the litter already. A mix is a start of one list,
  a stretch of the other and an end of the first, cut short at twelve. That each child is such a mix,
  or a mutation of one, is only tested. (breeding.stet, creature.stet)
- **A ribbon goes to the first child you keep that does its task,** and stays with it. Patchwork and
  Heirloom count only the folds that leave a crease. Four ribbons go by scores, and measuring those
  is only tested. (ribbons.stet, colony.stet)

The pond and the album:

- **The pond holds at most ten,** each once. Pressing a creature or returning it moves nobody else in
  or out, and loses nobody from the album. (colony.stet)
- **Only a pressed creature is let go,** and only the very one that was asked about. The pond, the
  ribbons and everyone's folds stay as they were. That it takes a yes is only tested. (colony.stet)
- **Nothing that's done in the same tab brings back one that has been let go,** to the pond or to the
  album's list. That list has everyone else, once each. That it stays gone in other tabs and after a
  reload is only tested. A damaged save, a browser that crashes within a minute, or two tabs saving
  at once can bring it back. (colony.stet)
- **Merging a tab's unsaved changes leaves what was saved first.** Every saved creature and ribbon
  stays as it was, and nobody whom the save has let go comes back. A newcomer that's kept has its
  own name, colors, folds, parents and authors. Which newcomers are kept, who ends up in the pond, and
  that the lost are named, are only tested. (merging.stet)
- **Nobody dies** or changes shape as time passes in the water. (pond.stet)
- **A creature is Ready just when it's not soggy, hungry or drying,** and the cost of a child always
  leaves it hungry. That only those who are Ready can pair, and that both parents pay that cost, is
  only tested. (swimmer.stet, condition.stet)
- **When two accounts of a gauge meet, the one with the later care stands.** A meal that the player
  gives, a pairing, and any drying that moves the gauge each count as later than all the care that
  the creature has had. Telling the player's crumbs from strays, and that windows save and compare
  these accounts, are only tested. (condition.stet)
- **A better shape never scores less,** if the rest of it is the same. Better means more layers at
  the back or less area for Hop, more area for Float, and more nooks for Catch. (traits.stet)

The craft sheet:

- **Its steps lead from the square to the creature.** Each starts with the paper as the steps before
  it leave it, and folding just the paper that it picks out gives the next. A step is left out just
  when it leaves no crease. That real paper can follow them, without passing through one of its own
  bends, is only tested. (craft.stet, paper.stet)
- **Every crease is marked on the square exactly once,** with the step that made it, and nothing is
  marked where the paper is flat. It's a mountain or a valley just as its step bends it, and as the
  finished paper is bent there. This relies on knowing which layers lie face up, which is only
  tested. (cutout.stet, runs.stet, craft.stet)
- **A step's layers are the most that it creases at one place,** and the point that's measured is
  the farthest from the line of any paper that moves. Lengths are rounded to the nearest millimeter.
  Putting those together in a caption, and the creature's width and height, are only tested.
  (craft.stet, ruler.stet)

**Checked whenever a save is read:** each child's parents, who is credited with each fold, the limit
of ten, that every resident and winner has a record, and that no resident has been let go. A save
that fails gets a warning and a new pond, with the first family. Its names and colors, and whether
its ribbons were earned, are taken on trust.

**Only tested:**

- That a layer is one connected piece, so that a flap takes no stray paper, and its outline is exact.
- That no paper passes through a bend.
- What's drawn and written: each creature's picture, each stage of its unfolding, the marks on both
  kinds of skipped step, and that the creases, the key and the steps' rings show the proved colors.
- That a skipped step is struck through and has a dotted ring, and that its line is dashed.
- That the key counts each ancestor's creases, and then its skipped steps.
- Measuring a shape, against a count of its tiles, and the exact scores.
- Life in the water: hopping, soaking, drying, drifting, catching crumbs, and standing still.
- Mutations, twins, which children a litter favors, and when a litter changes.
- That no fold made by hand is skipped, that a new name isn't in use, and that each ribbon can be
  won.
- That letting go frees a name, that namesakes are told apart, and that the question, an unfolding
  and an Undo close when their creature goes.
- That the creature that's set afloat has the picture and the scores that the mat showed.
- That the square isn't mirrored, has its ancestors' colors, and has a number for each made step
  that covers no other.
- That a diagram has all of the paper, isn't cut off, and is large enough to follow.
- That opening or printing a craft sheet changes nothing that's saved, apart from the size.
- Printing. test/printing.py measures Chromium's PDFs, on A4 and Letter. Nobody has put a sheet
  through a printer, or folded one.
- Dragging, saving, and two tabs at once. test/windows.py also tries real windows, and a storage
  that's really full.
- Swiping, tapping and fitting a phone, with Chromium's emulated touch and no real phone. Wide names
  are tried on every screen, in the fonts of the machine that runs the tests.
- Forced colors. test/contrast.py measures each screen in Chromium's light and dark themes.

**Neither:** the style sheets, apart from fitting a phone, forced colors, printing and marking a
skipped step. For those marks, the tests read the rules and see that they match the right elements.
They can't see the pixels, or a stronger rule that overrides one.

## The code

It's all in site/src. The rules have no vars or views.

| Files | What they do |
|-|-|
| grid, sheet, fold, flap, paper | Fold and unfold the paper |
| creature, album, breeding, mutation, founders, names, colony, merging, ribbons, draft | Keep the family |
| outline, traits, condition, swimmer, pond, water | Turn a shape into behavior |
| figure, stage, dye, wording | Work out what to draw and say |
| craft, ruler, cutout, runs, diagram, lens | Work out the craft sheet |
| game, keeping | Hold the page's state, and save it |
| proofs/ | Hold the lemmas that the rules rest on |
| app, and the rest | Draw the page |

The page uses Stet's look, icons, dialog, toasts and data table. It leaves out tree_view, since a
family in which cousins pair isn't a tree, and a parent is one click from its child. It leaves out
extra/undo, since Undo only takes the last move off a list, and extra/gestures and zoomable, since
nothing is panned or zoomed. The question before letting go is an AlertDialog, since dialog.confirm
has no place for a picture.
