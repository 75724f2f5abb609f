import json
import test_tabs { BrowserTab, css, role }
import ./browsing { make_fold, open_pond, preview_fold, residents }
import ./helpers { fold_at, tight_roll }

with test_tabs

fn open_workbench() -> BrowserTab {
  tab = open_pond()
  tab.click("Fold your own")
  tab
}

fn point_on_mat(tab: BrowserTab, x: F64, y: F64) { tab.point_at(css(".mat"), x, y) }

fn drag_on_mat(tab: BrowserTab, from: (F64, F64), to: (F64, F64)) {
  point_on_mat(tab, from.0, from.1)
  tab.pointer_down()
  point_on_mat(tab, to.0, to.1)
  tab.pointer_up()
}

fn tally(tab: BrowserTab) -> Text { tab.texts(css(".tally")).join("") }
fn scores(tab: BrowserTab) -> List<Text> { tab.texts(css(".tools .score")) }

test "a drag shows its fold, and makes it when it ends" {
  tab = open_workbench()
  point_on_mat(tab, 0.0, 15.0)
  tab.pointer_down()
  point_on_mat(tab, 0.0, -15.0)
  expect scores(tab) == ["9", "88", "0"] and tally(tab) == "0 of 12 folds"
  tab.pointer_up()
  expect tally(tab) == "1 of 12 folds" and tab.count(css(".guide")) == 0
  expect tab.attribute(css(".mat .patch"), "d") == "M0 -16L16 0L-16 0Z"
}

test "a drag that comes back, or that's cut short by Escape, makes no fold" {
  tab = open_workbench()
  point_on_mat(tab, 0.0, 15.0)
  tab.pointer_down()
  point_on_mat(tab, 0.0, 0.0)
  point_on_mat(tab, 0.0, 15.0)
  tab.pointer_up()
  expect tally(tab) == "0 of 12 folds"

  tab.pointer_down()
  point_on_mat(tab, 0.0, 0.0)
  tab.press("escape")
  tab.pointer_up()
  tab.click("Fold your own")
  expect tally(tab) == "0 of 12 folds" and scores(tab) == ["0", "100", "0"]
}

test "a creature that's folded by hand joins the pond, with every crease its own" {
  tab = open_workbench()
  expect tab.is_disabled("Set afloat") and tab.is_visible("It needs at least one fold.")
  tab.click("Place a fold without dragging")
  tab.click("jade")
  make_fold(tab, 0, 0, "Fold up")
  tab.click("Top flap")
  make_fold(tab, 0, -2, "Fold down")
  tab.type("Name", "Ray")
  tab.click("Set afloat")
  expect residents(tab).last() == "Ray" and tab.texts(css("aside .score"))[1..] == ["100", "85"]
  tab.click("Unfold")
  expect tab.texts(css(".instruction")) == ["Fold up", "Top flap down"]
  expect tab.count(css(".pattern .crease[stroke='#076b56']")) == 2
  tab.press("escape")
  tab.click("Fold your own")
  expect tally(tab) == "0 of 12 folds"
}

test "a fold that misses is refused, with the reason" {
  tab = open_workbench()
  tab.click("Place a fold without dragging")
  make_fold(tab, 0, 0, "Fold up")
  tab.click("Make this fold")
  expect tab.is_visible("That fold misses the paper.") and tally(tab) == "1 of 12 folds"
  tab.click("Undo")
  expect not tab.is_visible("That fold misses the paper.") and tab.is_disabled("Undo")
}

test "a fold through seven layers is refused, with the reason" {
  tab = open_workbench()
  tab.click("Place a fold without dragging")
  for row in reverse 2..=7 { make_fold(tab, 0, row, "Fold up") }
  make_fold(tab, 0, 0, "Fold left")
  expect tab.is_visible("That fold crosses more than 6 layers.") and tally(tab) == "6 of 12 folds"
}

test "a fold is made on both sides unless that's turned off, and closing keeps the work" {
  tab = open_workbench()
  tab.click("Place a fold without dragging")
  make_fold(tab, -6, 0, "Fold right")
  expect tally(tab) == "2 of 12 folds"
  tab.click("Both sides")
  make_fold(tab, -5, 0, "Fold right")
  tab.click("Close")
  expect tab.count(role(:dialog)) == 0
  tab.click("Fold your own")
  expect tally(tab) == "3 of 12 folds"
}

test "the recipe makes a frog with two legs" {
  tab = open_workbench()
  drag_on_mat(tab, (0.0, 15.0), (0.0, -15.0))
  tab.click("Top flap")
  drag_on_mat(tab, (0.0, -15.0), (0.0, 10.0))
  tab.click("Behind")
  drag_on_mat(tab, (-14.0, -2.0), (-8.0, 4.0))
  expect tally(tab) == "4 of 12 folds" and tab.count(css(".mat .eye")) == 2
  expect scores(tab)[2] != "0"
}

test "an interrupted touch makes no fold, and a second finger is ignored" {
  tab = open_workbench()
  tab.finger_down(css(".mat"), 0.0, 15.0)
  tab.finger_move(css(".mat"), 0.0, 0.0)
  tab.finger_down(css(".mat"), -10.0, 0.0, finger: 2)
  tab.finger_up(finger: 2)
  expect tab.count(css(".guide")) == 1
  tab.cancel_touch()
  expect tally(tab) == "0 of 12 folds" and tab.count(css(".guide")) == 0
}

test "a lopsided shape is said to veer toward its heavy side" {
  tab = open_workbench()
  tab.click("Place a fold without dragging")
  make_fold(tab, 0, 0, "Fold right")
  expect tab.is_visible("2.0 layers at the back, veers left")
}

type Leaving = escape | reload | close_tab

test "all that's made on the workbench is still there, however it's left" {
  var tab = open_workbench()
  tab.click("Place a fold without dragging")
  make_fold(tab, 0, 0, "Fold up")
  make_fold(tab, -6, 0, "Fold right")
  tab.click("jade")
  tab.type("Name", "Ray")
  shown = scores(tab)
  match each(Leaving.all) {
    :escape => tab.press("escape")
    :reload => tab.reload()
    :close_tab => {
      tab.close()
      tab = open_pond()
    }
  }

  tab.click("Fold your own")
  expect (tally(tab), scores(tab), tab.value("Name")) == ("3 of 12 folds", shown, "Ray")
  expect tab.attribute("jade", "aria-pressed") == "true"
  tab.click("Undo")
  expect tally(tab) == "1 of 12 folds"
}

test "two tabs work on one sheet, and setting it afloat clears the bench in both" {
  (tab, other) = (open_workbench(), open_workbench())
  for each_tab in [tab, other] { each_tab.click("Place a fold without dragging") }
  make_fold(tab, 0, 0, "Fold up")
  make_fold(other, 0, -6, "Fold down")
  other.type("Name", "Ray")
  tab.click("Set afloat")
  expect residents(tab).last() == "Ray" and tab.is_visible("Generation 1 · 2 folds")
  expect (tally(other), other.value("Name")) == ("0 of 12 folds", "Tuck")
}

test "a saved sheet with more than twelve folds gives way to a fresh one" {
  tab = open_workbench()
  for (count, shown) in [(12, "12 of 12 folds"), (13, "0 of 12 folds")] {
    move = json.encode(List.filled(count, fold_at(:over, 0, 0, :up)))
    tab.store(:local, "bench", `{"work": {"moves": [MOVE]}}`.replace("MOVE", move))
    tab.reload()
    tab.click("Fold your own")
    expect tally(tab) == shown
  }
}

test "a drag that's too far out is refused, and doesn't fold the paper somewhere else" {
  tab = open_workbench()

  // This throws the bottom corner far beyond the top of the square.
  drag_on_mat(tab, (0.0, 0.0), (0.0, -16.0))
  drag_on_mat(tab, (0.0, -31.0), (0.0, -23.0))
  expect tally(tab) == "1 of 12 folds"
  expect tab.is_visible("That fold is too far from where the square began.")
}

// Sets what's on the mat afloat, and gives its card's scores and then its steps.
fn launch_and_unfold(tab: BrowserTab) -> (List<Text>, List<Text>) {
  tab.click("Set afloat")
  card = tab.texts(css("aside .score"))
  tab.click("Unfold")
  steps = tab.texts(css(".instruction"))
  tab.click("Close")
  (card, steps)
}

test "a fold that's being previewed is set afloat with the rest" {
  tab = open_workbench()
  tab.click("Place a fold without dragging")
  tab.click("Make this fold")
  tab.click("Top flap")
  preview_fold(tab, 0, -2, "Fold down")
  expect scores(tab) == ["5", "100", "85"]
  (card, steps) = launch_and_unfold(tab)
  expect card == ["5", "100", "85"] and steps == ["Fold up", "Top flap down"]
  tab.click("Fold your own")
  expect tally(tab) == "0 of 12 folds" and scores(tab) == ["0", "100", "0"]
}

test "a first fold can be set afloat from its preview, with its twin" {
  tab = open_workbench()
  tab.click("Place a fold without dragging")
  preview_fold(tab, 0, 8, "Fold up")
  expect tab.is_disabled("Set afloat") and tab.is_visible("It needs at least one fold.")
  preview_fold(tab, -5, 0, "Fold right")
  expect launch_and_unfold(tab).1 == ["Fold right", "Fold left"]
}

test "a previewed fold that would be refused is left out" {
  tab = open_workbench()
  tab.click("Place a fold without dragging")
  make_fold(tab, 0, 0, "Fold up")
  tab.type("Down", "5")
  expect tab.is_visible("That fold misses the paper.")
  (card, steps) = launch_and_unfold(tab)
  expect card == ["9", "88", "0"] and steps == ["Fold up"]
}

type Beginning = blank | halved | rolled | eleven_folds | full
type Ending = previewed | made | undone | restyled | twin_toggled | sliders_closed

fn begin(tab: BrowserTab, beginning: Beginning) {
  narrowing = [7, 6, 5, 4, 3, -7, -6, -5, -4, -3].map(
    row => fold_at(:over, 0, row, if row > 0 { :up } else { :down })
  ) + [fold_at(:over, -7, 0, :right), fold_at(:over, 7, 0, :left)]
  done: List<Fold> = match beginning {
    :blank => []
    :halved => [fold_at(:over, 0, 0, :up)]
    :rolled => tight_roll()
    :eleven_folds => narrowing[..11]
    :full => narrowing
  }

  moves = json.encode(done.map(it => List.filled(1, it)))
  tab.store(:local, "bench", `{"work": {"moves": MOVES}}`.replace("MOVES", moves))
}

// The paths and colors of the picture at `place`, from the bottom layer up.
fn picture(tab: BrowserTab, place: Str) -> List<(Text?, Text?)> {
  List.filled_by(tab.count(css("{place} .patch")), at => {
    patch = css("{place} :nth-child({at + 1} of .patch)")
    (tab.attribute(patch, "d"), tab.attribute(patch, "fill"))
  })
}

test "whatever state the mat is in, the creature that's set afloat is the one that it shows" {
  set_time_limit(3m)
  tab = open_workbench()
  begin(tab, each(Beginning.all))
  tab.click("Place a fold without dragging")
  preview_fold(tab, -5, 0, "Fold right")
  match each(Ending.all) {
    :previewed => {}
    :made => tab.click("Make this fold")
    :undone => if tab.is_enabled("Undo") { tab.click("Undo") }
    :restyled => tab.click("Behind")
    :twin_toggled => tab.click("Both sides")
    :sliders_closed => tab.click("Place a fold without dragging")
  }

  // The plain square has no face, and is the only thing that can't be set afloat.
  expect tab.is_enabled("Set afloat") == (tab.count(css(".mat .eye")) > 0)
  if tab.is_disabled("Set afloat") { return }
  shown = (picture(tab, ".mat"), scores(tab))
  tab.click("Set afloat")
  expect residents(tab).last() == "Tuck"
  expect (picture(tab, "aside .frame"), tab.texts(css("aside .score"))) == shown
}

test "Undo takes back the last fold, and the preview with it" {
  tab = open_workbench()
  tab.click("Place a fold without dragging")
  make_fold(tab, 0, 0, "Fold up")
  preview_fold(tab, 0, -3, "Fold down")
  tab.click("Undo")
  expect tally(tab) == "0 of 12 folds" and scores(tab) == ["0", "100", "0"]
  expect tab.is_visible("It needs at least one fold.")
}

test "a thirteenth fold is refused" {
  tab = open_workbench()
  tab.click("Place a fold without dragging")
  for row in reverse 3..=7 {
    make_fold(tab, 0, row, "Fold up")
    make_fold(tab, 0, -row, "Fold down")
  }

  make_fold(tab, -7, 0, "Fold right")
  expect tally(tab) == "12 of 12 folds"
  make_fold(tab, -6, 0, "Fold right")
  expect tab.is_visible("A creature has 12 folds at most.") and tally(tab) == "12 of 12 folds"
}
