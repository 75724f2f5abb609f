#!/usr/bin/env python3
"""Looks at the built site with forced colors, light and dark, which a page test can't turn on."""
import json, os

import chromium

with open(os.path.join(os.path.dirname(__file__), "contrast.js")) as source:
    MEASURES = source.read()

RED, VIOLET, ORANGE = [217, 45, 45], [160, 79, 224], [234, 122, 16]


def set_theme(window, theme):
    """With no theme, colors aren't forced."""
    features = {"prefers-reduced-motion": "reduce", "forced-colors": "active" if theme else "none",
                "prefers-color-scheme": theme or "light"}
    window.ask("Emulation.setEmulatedMedia", features=[dict(name=k, value=v) for k, v in features.items()])


def measure(window, selector, formula):
    """Works out a formula of `it` for each element that matches."""
    window.wait_for(f"!!document.querySelector({json.dumps(selector)})")
    window.wait_for("document.getAnimations().every(it => !(it instanceof CSSTransition))")
    return window.run(f"{{ {MEASURES}; [...document.querySelectorAll({json.dumps(selector)})].map(it => {formula}) }}")


def check_pip(window):
    assert min(measure(window, ".gauge i", "contrast(backdrop(it), backdrop(it.parentNode))")) >= 3
    window.click("Unfold")
    assert measure(window, ".ancestors i", "backdrop(it)") == [RED, VIOLET, ORANGE]
    assert measure(window, ".count", "color(it, 'borderTopColor')") == 3 * [RED] + 3 * [VIOLET] + [ORANGE]
    assert min(measure(window, "[aria-current] :is(.count, .instruction, .source)", "legibility(it)")) >= 4.5
    window.click("Fold it for real")
    assert measure(window, ".craft .ancestors i", "backdrop(it)") == [RED, VIOLET, ORANGE]
    assert min(measure(window, ".edge, .ruler, .legend path", "legibility(it, 'stroke')")) >= 4.5
    window.load()
    window.click("Fold your own")
    assert len(set(measure(window, ".swatches button", "backdrop(it).join()"))) == 12


if __name__ == "__main__":
    with chromium.start() as browser:
        for theme in ["light", "dark"]:
            with browser.new_pond() as [window]:
                set_theme(window, theme)
                check_pip(window)
