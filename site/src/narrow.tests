// However wide a name is, the page fits a phone.
import test_tabs { BrowserTab, css, open_tab, wait }
import ./browsing { breed, fold_in_half, pick }

with test_tabs

const screen_width = 360

// Each browser starts with a new pond.
fn open_phone(browser: Str) -> BrowserTab {
  tab = open_tab("/", browser: browser)
  tab.set_frame_rate(5)
  tab.resize(screen_width, 740)
  tab
}

fn is_on_screen(tab: BrowserTab, selector: Str) -> Bool {
  tab.bounding_boxes(css(selector))
    .all(box => box.x >= 0.0 and box.x + box.width <= F64(screen_width))
}

fn unfold_child_of(name: Str) -> BrowserTab {
  tab = open_phone(name)
  fold_in_half(tab, name)
  tab.click("Set afloat")
  wait(6s)
  breed(tab, name, "Pinch", "Kid")
  wait(6s)
  tab.click("Unfold")
  tab
}

test "a wide name leaves an unfolding its crease pattern, and a message its buttons" {
  set_time_limit(3m)
  usual = unfold_child_of("Wren").bounding_box(css(".pattern")).width
  for name in ["W".repeat(20), "MADAME WOBBLEBOTTOM", "Wollemi Wompwomp W24"] {
    tab = unfold_child_of(name)
    expect tab.bounding_box(css(".pattern")).width == usual > 140.0
    expect tab.texts(css(".ancestors button")).has(name) and is_on_screen(tab, ".ancestors button")
    expect not tab.overflows_horizontally(css("html, dialog, .ancestors, .ancestors button"))
    tab.click("Close")
    pick(tab, name)
    tab.click("Press into album")
    wait(1s)
    expect tab.count(css(".toast button")) == 2 and is_on_screen(tab, ".toast button")
    tab.close()
  }
}
