// The creatures of the craft sheet's cases, and how to get to their sheets.
import test_tabs { BrowserTab, css }
import ./browsing { open_pond, open_pond_with }
import ./creature { Creature }
import ./fold { Fold, Style }
import ./founders { first_album }
import ./helpers { fold_at, tight_roll }

// Opens the sheet of whoever is on the card.
pub fn open_sheet(tab: BrowserTab) {
  tab.click("Unfold")
  tab.click("Fold it for real")
}

pub fn pips_sheet() -> BrowserTab {
  tab = open_pond()
  open_sheet(tab)
  tab
}

// The sheet of the last of these newcomers.
pub fn sheet_among(newcomers: [Creature]) -> BrowserTab {
  tab = open_pond_with(newcomers)
  open_sheet(tab)
  tab
}

pub fn sheet_for(folds: [Fold]) -> BrowserTab {
  sheet_among([Creature.by_hand("Kit", :jade, folds)])
}

pub fn quartered(first: Style) -> List<Fold> {
  [fold_at(first, 0, 0, :up), fold_at(:over, 0, 0, :right)]
}

pub fn turned_down(second: Style) -> List<Fold> {
  [fold_at(:over, 0, 0, :up), fold_at(second, 0, -2, :down)]
}

// Six folds roll it up, the seventh is too thick, and the eighth is made.
pub fn rolled_childs_sheet() -> BrowserTab {
  roll = Creature.by_hand("Roll", :jade, tight_roll())
  trim =
    Creature.by_hand("Trim", :honey, [fold_at(:over, 0, 0, :right), fold_at(:over, 0, -4, :down)])
  genes = roll.genes.map(gene => gene.handed_down(6)) + trim.genes.map(gene => gene.handed_down(7))
  sheet_among([roll, trim, Creature { ..roll, name: "Wad", parents: [6, 7], genes }])
}

// It has Moss's eight folds and four more, which are all made, and the widest name that's allowed.
pub fn longest_sheet() -> BrowserTab {
  folds = first_album().creatures[0].genes.map(gene => gene.fold) + [
    fold_at(:flap, 0, -1, :down),
    fold_at(:behind, 0, 4, :up),
    fold_at(:behind, -4, 2, :right),
    fold_at(:behind, 4, 2, :left),
  ]
  sheet_among([Creature.by_hand("W".repeat(20), :indigo, folds)])
}

pub fn chosen_size(tab: BrowserTab) -> List<Text> { tab.texts(css(".craft [aria-pressed=true]")) }
