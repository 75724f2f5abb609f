import test_tabs { BrowserTab, css, wait }
import ./browsing { open_pond, place_in, status_of, surface, where_is }

with test_tabs

fn pick_up_bun(tab: BrowserTab) {
  tab.point_at(surface, where_is(tab, "Bun").x, where_is(tab, "Bun").y)
  tab.pointer_down()
}

test "crumbs fall where the water is clicked" {
  tab = open_pond()
  tab.point_at(surface, 760.0, 350.0)
  tab.pointer_down()
  tab.pointer_up()
  expect tab.count(css(".crumb")) == 3
  expect place_in(tab, "g:has(> .crumb):first-of-type").distance_to(Vector { x: 760.0, y: 350.0 })
    < 45.0
}

test "a crumb is drawn where the current has taken it" {
  tab = open_pond()
  tab.point_at(surface, 490.0, 90.0)
  tab.pointer_down()
  tab.pointer_up()
  dropped_at = place_in(tab, "g:has(> .crumb):first-of-type")
  wait(450ms)
  expect place_in(tab, "g:has(> .crumb):first-of-type").x > dropped_at.x + 4.0
}

test "a soggy creature that's carried to the stone dries there" {
  tab = open_pond()
  pick_up_bun(tab)
  tab.point_at(surface, 130.0, 520.0)
  expect status_of(tab, "Bun") == "Soggy" and tab.texts(css("aside article h2")) == ["Bun"]
  tab.pointer_up()
  expect status_of(tab, "Bun") == "Drying" and tab.count(css(".crumb")) == 0
  wait(5s)
  expect status_of(tab, "Bun") == "Ready"
}

test "one that's dropped outside the pond falls back in the water" {
  tab = open_pond()
  pick_up_bun(tab)
  tab.point_at(surface, 1200.0, -30.0)
  tab.pointer_up()
  expect water.remoteness(where_is(tab, "Bun")) <= 1.001 and where_is(tab, "Bun").x > 700.0
  dropped_at = where_is(tab, "Bun")
  tab.point_at(surface, 400.0, 300.0)
  expect where_is(tab, "Bun").distance_to(dropped_at) < 5.0
}

test "an interrupted touch sets the creature down" {
  tab = open_pond()
  tab.finger_down(surface, where_is(tab, "Bun").x, where_is(tab, "Bun").y)
  tab.finger_move(surface, 130.0, 520.0)
  tab.cancel_touch()
  expect status_of(tab, "Bun") == "Drying"
}

test "the pond still answers after a creature is taken out of the hand" {
  (tab, other) = (open_pond(), open_pond())
  pick_up_bun(tab)
  tab.point_at(surface, 400.0, 300.0)
  other.click("Album")
  other.click("Press into album: Bun")
  tab.point_at(surface, 1200.0, 300.0)
  tab.pointer_up()
  tab.click(css(".pet[data-name=Moss]"))
  expect tab.texts(css("aside article h2")) == ["Moss"]
}
