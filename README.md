# The Paper Frog Pond

Breed folded paper creatures whose genes are their creases. Each one is a colored square and a list
of up to twelve straight folds, and its shape is whatever those folds really make.

- **Care.** Click the water to drop crumbs, or press Feed. Drag a soggy creature onto the stone, or
  press Dry out. Nobody ever dies.
- **Pair** two that are dry and fed, and keep one of their three children. There are eight ribbons
  to breed for.
- **Unfold** anyone step by step. Each crease has the color of the ancestor who introduced it.
- **Fold your own** founder by dragging the paper, and breed its folds into the family.
- **The album** lists everyone there has been. The pond holds ten, so press some into the album to
  make room. They can come back.

It's all saved in the browser. The page is written in Stet, whose pages are experimental, and it has
only been tried in Chromium.

    stet run --watch    # serves it at http://127.0.0.1:8080
    stet test
    stet prove
    stet release        # writes the site to site/dist

## How the paper works

The square is cut into 512 small triangles, and a fold runs along their edges: across, down or at
45°. So a fold lays triangles exactly on triangles, and nothing is ever rounded. The price is that
there are no other angles. A fold takes the whole stack over, the whole stack behind, or just the top
flap, along with whatever is joined to it or lies on it.

## What the brief left open

- "Too many layers" is more than six, at any one place along the fold.
- A fold misses if all the paper is on one side of it.
- **Hop** grows with the layers in the back half, and shrinks with the area. A lopsided creature
  veers to its heavy side. **Float** grows with the area, and slows soaking. **Catch** grows with
  the nooks between the limbs, and is how far off a crumb can be caught.
- A child takes the start of one parent's list, a stretch of the other's, and then the rest of the
  first's. It may alter, add or drop a fold. One that it alters or adds is its own, and has its color.
  A fold and the mirror image that follows it usually travel together.
- A litter favors children that have limbs and few skipped folds. A pair's litter stays the same
  until someone new joins the album.
- An ancestor's creases are the color of its paper, unless an older one in the same sheet has that.
- Pairing leaves both parents hungry. The pond stands still while a dialog is open, or the page is
  out of sight.

## The rules, and how they're kept

**Proved,** for every list of folds. A proof says nothing about a call that panics.

- **Folding never adds or loses paper.** There are always 512 triangles, each at its full size, and
  no two in the same place on the same layer. Those that were joined stay joined. (paper.stet)
- **Unfolding always returns the original square,** by way of each stage that the folding went
  through. The page does swing the paper back, and doesn't keep a copy of the square. (paper.stet)
- **A fold is skipped just when it misses or crosses more than six layers.** Its step says which,
  and the paper is left as it was. For a flap fold, this is about the layers that were found to be
  in the flap. Finding the right ones is only tested, apart from the fact that they never tear.
  (paper.stet, fold.stet)
- **Every crease belongs to exactly one step,** and no step has a crease where the paper is flat.
  (paper.stet)
- **Every child has a fold from each parent.** (breeding.stet)
- **A fold is credited to the right creature:** its carrier or an ancestor, who has that very fold
  and didn't inherit it. This is checked again whenever a save is read. (album.stet)
- **The pond holds at most ten,** each once, and pressing a creature leaves the album as it was.
  (colony.stet)

**Only tested:**

- That the triangles cover the square, and that the list of joins between them is complete.
- That a flap never passes through paper that lies on it.
- All that's drawn and written, including the shapes, the marks on skipped steps and the color of
  each crease. It's proved that the list of inks for a sheet has no repeats, but not that each goes
  to the right ancestor.
- The scores, life in the water, who may pair, and the ribbons, each of which a test manages to win.
- Dragging, saving, and two tabs at once. If two tabs save within a few milliseconds of each other,
  the browser may lose one change.

## The code

It's all in site/src. The rules have no vars or views.

| Files | What they do |
|-|-|
| grid, sheet, fold, flap, paper | Fold and unfold the paper |
| creature, album, breeding, mutation, founders, names, colony, ribbons, draft | Keep the family |
| outline, traits, condition, swimmer, pond, water | Turn a shape into behavior |
| figure, stage, dye, wording | Work out what to draw and say |
| game | Holds the page's state, and saves it |
| app, and the rest | Draw the page |

The page uses Stet's look, icons, dialog, toasts and data table. It leaves out tree_view, since a
family in which cousins pair isn't a tree, and a parent is one click from its child. It leaves out
extra/undo, since Undo only takes the last move off a list, and extra/gestures and zoomable, since
nothing is panned or zoomed.
