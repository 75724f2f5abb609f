// Measures colors in the page, for contrast.py. A color is its red, green and blue, from 0 to 255.
const pixel = new OffscreenCanvas(1, 1).getContext("2d", { willReadFrequently: true })

// What these CSS colors make when they're painted over white, in order.
function painted(colors) {
  for (const each of ["white", ...colors]) {
    pixel.fillStyle = each
    pixel.fillRect(0, 0, 1, 1)
  }
  return [...pixel.getImageData(0, 0, 1, 1).data].slice(0, 3)
}

function backgrounds(element) {
  return element ? [...backgrounds(element.parentElement), getComputedStyle(element).backgroundColor] : []
}

const backdrop = element => painted(backgrounds(element))
const color = (element, property) => painted([...backgrounds(element), getComputedStyle(element)[property]])

// WCAG's ratio, which should be 4.5 for words and 3 for lines.
function contrast(...pair) {
  const linear = part => part <= 10 ? part / 3294 : ((part / 255 + 0.055) / 1.055) ** 2.4
  const lights = pair.map(([r, g, b]) => 0.2126 * linear(r) + 0.7152 * linear(g) + 0.0722 * linear(b) + 0.05)
  return Math.max(...lights) / Math.min(...lights)
}

const legibility = (element, property = "color") => contrast(color(element, property), backdrop(element))

// How well a shape stands out, by its stroke if it has one, and by its fill if it's a text.
function lineLegibility(shape) {
  if (shape.matches("text")) return legibility(shape, "fill")
  return getComputedStyle(shape).stroke == "none" ? 21 : legibility(shape, "stroke")
}

function hasWords(element) {
  return element.checkVisibility() && [...element.childNodes].some(it => it.data?.trim() && it instanceof Text)
}

function describe(element) {
  return [element.parentElement, element].map(it => [it.localName, ...it.classList].join(".")).join(" > ")
}
