# Reviews

The five bugs below, and the faults in high contrast, have since been fixed. The owner has settled the
other questions, and README.md gives each limit.

## 2027-01-09, at 37388a7

I tried the built site in Chromium, with real clicks and the browser's real storage limit.

These were all right:

- 300 random lists of folds, against a model written apart from the program: skipped steps, the
  order of the layers, each caption's figures, and each mountain and valley.
- About 250 random pairings, foldings, pressings, returns, lettings go and reloads in two windows,
  with names used again. Both albums and ponds matched a model after each.
- Letting go by double click, Escape and a held Enter, during a search, and while another tab was
  frozen, away on another page, or still on the build before.
- Odd names, dragging, and an album of 1,500, which opens in under a second.

### Bugs, worst first

**1. After one failed save, a tab may never save again, and all that's made in it is lost.**

- Input: open two tabs, A and B, and press Moss in A. Fill the site's localStorage with another key,
  leaving 40 characters free. In B, fold Wren and set it afloat. B says that it couldn't be saved.
  In A, press Bun, which is saved. Remove the filler. In B, dismiss the notice, and set Lark afloat.
  Close A, wait a minute, and reload B.
- Right: Wren and Lark are in the album. There was room, and README.md says that the page "tries
  again every five seconds" and that tabs share the album. If Lark can't be saved, the page says so.
- Seen: B said "Lark is afloat." with no warning, and saved nothing. After the reload, Wren and Lark
  were gone, and the mat was empty. Until then B still had Bun in the pond, and refused to let Moss
  go with "That couldn't be saved". A question that's open in such a tab also stays open when the
  other returns that creature, against the ticket's case 7. If A changes nothing, B does recover.

**2. With a second window in sight, about half of all pairings leave both parents fed.**

- Input: open a new pond in two windows, side by side, and don't touch the second. In the first,
  click Pair on Pip's card, and then Set afloat. The partner is Moss.
- Right: Pip and Moss are Hungry in both. README.md says "Pairing leaves both parents hungry", and
  that tabs share how fed each one is. The player made just one change, in one window.
- Seen: in 15 of 30 tries both were Ready a second later, in both windows, with the bellies that they
  had before (84 and 74, and not 29 and 19). That was saved. It never happened with one window
  (8 tries), or with the other tab hidden (12).

**3. A wide name pushes a message's buttons off a phone's screen.**

- Input: at 360 px wide, fold a creature named with twenty W's, and click "Press into album" on its
  card.
- Right: the message's Undo and × are on the screen, as they are for other names.
- Seen: the name doesn't wrap. Undo runs from 343 to 409 px, so only a sliver shows, and × is beyond
  it. The page doesn't scroll to them.

### For the owner to decide

- **Should a save outlast a crash?** I set Wren afloat, let Moss go, and killed the browser 2, 10 or
  30 seconds later. Each time Wren was lost and Moss was back in the album, with no warning. After
  70 seconds both had been kept. The ticket says "saved at once" and "never comes back".
- **Should a damaged save be recoverable?** With its last character cut off, the pond starts again,
  and Moss, who had been let go, is back. The page warns. It keeps the old text under
  `colony.unread`, but a player can't get at that.
- **May two tabs that save at once undo a letting go?** With both clicks in the same millisecond, the
  page said "Moss has drifted away." and then listed Moss, 5 times of 5. With 5 ms between them it
  never did, so one player is unlikely to meet it. A tab whose own save has failed also lists the
  creature for up to five seconds more, as README.md says.
- **Should letting go make room?** It frees no storage, and it's refused when storage is quite full.
  So nothing on the page helps a player who has run out.
- **Is an eight-second freeze acceptable?** Pair took that long for two lists of twelve that never
  meet each other's paper, as README.md says. Other pairs took 0.1 to 1.3 s.
- **May messages cover the question?** On a phone held sideways (844 by 340), two that say "has
  drifted away" cover most of both answers until they fade or are closed.

## 2027-01-09, at fa3113b

A second review of the same code, where the first didn't look. I tried the built site in Chromium,
with a mouse, a keyboard and emulated touch, but no real phone. I found no new way to lose data or
get a wrong figure. I didn't retry the three bugs above, which are still open.

These were all right:

- Printing 40 random creatures on A4 and Letter, from large and small windows: a true square and
  ruler, three pages at most, and no diagram cut off. So was the fullest sheet, with large fonts and
  with the browser's headers.
- 140 pairings in two families of about 40 generations. Each child had the picture and scores that
  its litter showed, the ribbons for scores and generation went to the right child, and no litter
  took over 0.3 s. Then each pond ran for an hour, on a fast clock.
- 432 litters of parents with nearly the same folds. In 11, two children had the same shape, but
  their lists differed.
- A double tap on a row's "Let go", where the question's own "Let go" opens under the finger. The
  second tap is ignored for half a second.
- Letting go on later pages of a sorted album, placing a fold by keyboard, Escape through three
  dialogs, drags that end outside one, broken Unicode in a name, and storage blocked or cleared.

### Bugs, worst first

**1. On a phone held sideways, the pond stops the page from scrolling to the creature's card.**

- Input: open a new pond on a touch screen of 844 by 390. Swipe up on the heading, and then on
  whatever is in sight. It's the same at 740 by 360 and 667 by 375.
- Right: the player can get down to the row of residents and the card, since Feed, Dry out and Pair
  are only there.
- Seen: the heading scrolls 78 px, and then the pond, which is 547 px tall, covers nearly all of the
  screen. A swipe on its water or its bank only drops crumbs. Feed is 1,149 px down. Once the pond
  fills the screen, the only way up or down is the 12 px strip at its side. My swipes had no
  momentum, so a hard flick on the heading may carry further.

**2. Small: on a phone, an ancestor's wide name squeezes the crease pattern out of an unfolding.**

- Input: at 360 px wide, fold a creature named with twenty W's. Feed it, pair it, keep the first
  child, and click Unfold.
- Right: the square with its colored creases is 151 px wide, as it is for "Wilhelmina Wadsworth",
  and nothing scrolls sideways. The name is allowed, and the ticket's case 8 uses it.
- Seen: the square is 0 px wide, so the key explains a picture that isn't there. The dialog scrolls
  46 px sideways. "MADAME WOBBLEBOTTOM" keeps the square, but scrolls 48 px.

### For the owner to decide

- **Should Top flap lift the paper that's dragged?** On a new square, drag the bottom corner up to
  four cells above the middle. Choose Top flap, and drag the top corner to four cells below the
  middle. That corner stays where it is, and the tip of the first flap folds down instead. README.md
  says that a flap starts by the fold's line, but the mat says "Drag a corner or an edge to where it
  should land."
- **Should Undo during a preview take back only the preview?** Make a fold, preview another under
  "Place a fold without dragging", and click Undo. Both go, and there's no redo.
- **Should the page work in high contrast?** With forced colors, an unfolding's key and the steps'
  rings lose their colors, so the key doesn't say which crease is whose. In a light theme the current
  step is white on pale green. In a dark one, the craft sheet's edge and its samples of a valley and
  a mountain are nearly black on black, and the mat's swatches are blank, but for the chosen one.
