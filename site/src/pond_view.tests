import test_tabs { BrowserTab, css, wait }
import ./browsing { open_phone, open_pond, place_in, status_of, where_is }

with test_tabs

const surface = css(".life")

fn pick_up_bun(tab: BrowserTab) {
  tab.point_at(surface, where_is(tab, "Bun").x, where_is(tab, "Bun").y)
  tab.pointer_down()
}

test "crumbs fall where the water is clicked" {
  tab = open_pond()
  tab.point_at(surface, 760.0, 350.0)
  tab.pointer_down()
  tab.pointer_up()
  expect tab.count(css(".crumb")) == 3
  expect place_in(tab, "g:has(> .crumb):first-of-type").distance_to(Vector { x: 760.0, y: 350.0 })
    < 45.0
}

test "a crumb is drawn where the current has taken it" {
  tab = open_pond()
  tab.point_at(surface, 490.0, 90.0)
  tab.pointer_down()
  tab.pointer_up()
  dropped_at = place_in(tab, "g:has(> .crumb):first-of-type")
  wait(450ms)
  expect place_in(tab, "g:has(> .crumb):first-of-type").x > dropped_at.x + 4.0
}

test "a soggy creature that's carried to the stone dries there" {
  tab = open_pond()
  pick_up_bun(tab)
  tab.point_at(surface, 130.0, 520.0)
  expect status_of(tab, "Bun") == "Soggy" and tab.texts(css("aside article h2")) == ["Bun"]
  tab.pointer_up()
  expect status_of(tab, "Bun") == "Drying" and tab.count(css(".crumb")) == 0
  wait(5s)
  expect status_of(tab, "Bun") == "Ready"
}

test "one that's dropped outside the pond falls back in the water" {
  tab = open_pond()
  pick_up_bun(tab)
  tab.point_at(surface, 1200.0, -30.0)
  tab.pointer_up()
  expect water.remoteness(where_is(tab, "Bun")) <= 1.001 and where_is(tab, "Bun").x > 700.0
  dropped_at = where_is(tab, "Bun")
  tab.point_at(surface, 400.0, 300.0)
  expect where_is(tab, "Bun").distance_to(dropped_at) < 5.0
}

test "an interrupted touch sets the creature down" {
  tab = open_pond()
  tab.finger_down(surface, where_is(tab, "Bun").x, where_is(tab, "Bun").y)
  tab.finger_move(surface, 130.0, 520.0)
  tab.cancel_touch()
  expect status_of(tab, "Bun") == "Drying"
}

test "the pond still answers after a creature is taken out of the hand" {
  (tab, other) = (open_pond(), open_pond())
  pick_up_bun(tab)
  tab.point_at(surface, 400.0, 300.0)
  other.click("Album")
  other.click("Press into album: Bun")
  tab.point_at(surface, 1200.0, 300.0)
  tab.pointer_up()
  tab.click(css(".pet[data-name=Moss]"))
  expect tab.texts(css("aside article h2")) == ["Moss"]
}

// How far down the screen the top of the pond is.
fn pond_top(tab: BrowserTab) -> F64 { tab.bounding_box(surface).y }

test "on a phone held sideways, a swipe on the water scrolls the page and drops no crumbs" {
  tab = open_phone(844, 390, has_touch: true)
  tab.finger_down(surface, 800.0, 300.0)
  before = pond_top(tab)
  tab.finger_move(surface, 800.0, 60.0)
  tab.finger_up()
  expect pond_top(tab) < before - 50.0 and tab.count(css(".crumb")) == 0
  expect tab.bounding_box(surface).height <= 390.0
}

const phones = [(844, 390), (667, 375), (932, 430), (568, 320), (360, 740)]

// Open water, the bank, the stone and a lily pad.
const empty_places = [(800.0, 330.0), (930.0, 600.0), (128.0, 520.0), (720.0, 480.0)]

test "on any phone, the pond fits, a swipe from anywhere on it scrolls, and only a tap drops crumbs" {
  set_time_limit(3m)
  (width, height) = each(phones)
  tab = open_phone(width, height, has_touch: true)
  box = tab.bounding_box(surface)
  expect box.height <= F64(height) and box.width <= F64(width)
  expect (box.width / box.height - water.width / water.height).abs() < 0.01
  for (x, y) in empty_places {
    for (across, down) in [(0.0, -200.0), (-120.0, 0.0)] {
      tab.scroll_by(css("body"), 0.0, -2000.0)
      tab.finger_down(surface, x, y)
      before = pond_top(tab)
      tab.finger_move(surface, x + across, y + down)
      tab.finger_up()
      expect if down == 0.0 { pond_top(tab) == before } else { pond_top(tab) < before - 30.0 }
      expect tab.count(css(".crumb")) == 0
    }
  }

  tab.finger_down(surface, 800.0, 330.0)
  tab.finger_up()
  expect tab.count(css(".crumb")) == 3
  expect place_in(tab, "g:has(> .crumb):first-of-type").distance_to(Vector { x: 800.0, y: 330.0 })
    < 45.0
}

test "on any phone, swipes reach Feed, and a drag on a creature carries it without scrolling" {
  set_time_limit(3m)
  (width, height) = each(phones)
  tab = open_phone(width, height, has_touch: true)
  tab.finger_down(surface, where_is(tab, "Bun").x, where_is(tab, "Bun").y)
  before = pond_top(tab)
  tab.finger_move(surface, 130.0, 520.0)
  tab.finger_up()
  expect status_of(tab, "Bun") == "Drying" and pond_top(tab) == before
  expect tab.count(css(".crumb")) == 0

  // Each swipe starts low on the screen, on whatever is there.
  page = css("body")
  for _ in 0..5 {
    feed = tab.bounding_box("Feed")
    if feed.y + feed.height <= F64(height) { break }
    (x, top) = (0.8 * F64(width), tab.bounding_box(page).y)
    tab.finger_down(page, x, F64(height) - 20.0 - top)
    tab.finger_move(page, x, 40.0 - top)
    tab.finger_up()
  }

  feed = tab.bounding_box("Feed")
  expect 0.0 <= feed.y <= F64(height) - feed.height
}
