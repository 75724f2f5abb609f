#!/usr/bin/env python3
"""Looks at the built site with forced colors, light and dark, which a page test can't turn on."""
import json, os

import chromium

with open(os.path.join(os.path.dirname(__file__), "contrast.js")) as source:
    MEASURES = source.read()

RED, VIOLET, ORANGE = [217, 45, 45], [160, 79, 224], [234, 122, 16]


def set_theme(window, theme):
    """With no theme, colors aren't forced."""
    features = {"prefers-reduced-motion": "reduce", "forced-colors": "active" if theme else "none",
                "prefers-color-scheme": theme or "light"}
    window.ask("Emulation.setEmulatedMedia", features=[dict(name=k, value=v) for k, v in features.items()])


def measure(window, selector, formula):
    """Works out a formula of `it` for each element that matches."""
    window.wait_for(f"!!document.querySelector({json.dumps(selector)})")
    window.wait_for("document.getAnimations().every(it => !(it instanceof CSSTransition))")
    return window.run(f"{{ {MEASURES}; [...document.querySelectorAll({json.dumps(selector)})].map(it => {formula}) }}")


def check_pip(window):
    assert min(measure(window, ".gauge i", "contrast(backdrop(it), backdrop(it.parentNode))")) >= 3
    window.click("Unfold")
    assert measure(window, ".ancestors i", "backdrop(it)") == [RED, VIOLET, ORANGE]
    assert measure(window, ".count", "color(it, 'borderTopColor')") == 3 * [RED] + 3 * [VIOLET] + [ORANGE]
    assert min(measure(window, "[aria-current] :is(.count, .instruction, .source)", "legibility(it)")) >= 4.5
    window.click("Fold it for real")
    assert measure(window, ".craft .ancestors i", "backdrop(it)") == [RED, VIOLET, ORANGE]
    assert min(measure(window, ".edge, .ruler, .legend path", "legibility(it, 'stroke')")) >= 4.5
    window.load()
    window.click("Fold your own")
    assert len(set(measure(window, ".swatches button", "backdrop(it).join()"))) == 12


# The buttons that lead from the pond to each screen.
SCREENS = [[], ["Unfold", "Open one step"], ["Unfold", "Fold it for real"], ["Pair"],
           ["Fold your own", "Make this fold"], ["Press into album", "Album"], ["Album", "Let go: Pip"]]

# What stands for an ancestor or a paper has its color in its style attribute.
DYED = "[style*=background-color], [style*=border-color]"

# The lines that are drawn straight on the page. A creature's are on its paper, or on the water.
LINES = "svg :is(path, rect, circle, text):not(.pond *, .portrait *, .pattern *, .mat *, .table *:not(.skipped-line))"

MEASURED = {
    "words": ("body :not(svg, svg *, :disabled, :disabled *)", "hasWords(it) ? legibility(it) : null"),
    "dyes": (DYED, "it.style.borderColor ? color(it, 'borderTopColor') : backdrop(it)"),
    # A shape's computed fill doesn't show whether it's forced.
    "papers": (".patch, .piece, .crease", "getComputedStyle(it).forcedColorAdjust"),
    "lines": (LINES, "lineLegibility(it)"),
    "gauges": ("i[style*=width]", "contrast(backdrop(it), backdrop(it.parentNode))"),
}


def survey(window, theme):
    set_theme(window, theme)
    return {kind: measure(window, selector + ", html", f"it.matches('html') ? [] : [describe(it), {formula}]")[1:]
            for kind, (selector, formula) in MEASURED.items()}


def faults_on_screen(window):
    usual = survey(window, None)
    for theme in ["light", "dark"]:
        for kind, found in survey(window, theme).items():
            for at, (what, now) in enumerate(found):
                if kind == "words":
                    is_right = now is None or now >= 4.5
                elif kind == "gauges":
                    is_right = now >= 3
                elif kind == "lines":
                    is_right = now >= min(3, usual[kind][at][1])
                elif kind == "papers":
                    is_right = now != "auto"
                else:
                    is_right = now == usual[kind][at][1]
                if not is_right:
                    yield f"{theme}: {kind}: {what}"


def check_every_screen(window):
    faults = set()
    for labels in SCREENS:
        window.load()
        for label in labels:
            window.click(label)
        faults.update(faults_on_screen(window))
    assert not faults, "\n".join([f"{len(faults)} can't be seen:", *sorted(faults)])


if __name__ == "__main__":
    with chromium.start() as browser:
        with browser.new_pond() as [window]:
            check_every_screen(window)
        for theme in ["light", "dark"]:
            with browser.new_pond() as [window]:
                set_theme(window, theme)
                check_pip(window)
