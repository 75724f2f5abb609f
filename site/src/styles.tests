// A test can't ask the browser for a computed style. So this reads a sheet's rules, and asks the
// page which of them match. A later rule wins, whatever its specificity, and media queries are left
// out.
import test_tabs { BrowserTab, css }
import html/css_syntax

// What the sheet declares for the one element that `target` selects.
pub fn style_of(tab: BrowserTab, sheet: [u8], target: Str) -> Map<Text, Text> {
  expect tab.count(css(target)) == 1
  text = css_syntax.strip_comments(sheet.utf8_lossy())
  var style = Map<Text, Text>()
  for rule in text.cut_text("@media").0.split('}') {
    (selector, some(body)) = rule.cut('{') else continue
    if tab.count(css("{target}:is({selector.trim()})")) == 0 { continue }
    for declaration in body.split(';') {
      (property, some(value)) = declaration.cut(':') else continue
      style[property.trim()] = value.trim()
    }
  }

  style
}
