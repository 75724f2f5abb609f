#!/usr/bin/env python3
"""Tries the right button and a pen on the pond's bank. A page test has no pen."""
import chromium

# Every frame has the same time, so no stray crumb falls and none is eaten.
STOP_TIME = """{
    const request = requestAnimationFrame
    window.requestAnimationFrame = draw => request(() => draw(0))
}"""


def crumbs_after(window, event, **pointer):
    x, y = window.run("(box => [box.right - 30, box.top + 30])(document.querySelector('.life').getBoundingClientRect())")
    window.ask("Input.dispatchMouseEvent", type=event, x=x, y=y, clickCount=1, **pointer)
    window.run("window.isDrawn = false; requestAnimationFrame(() => requestAnimationFrame(() => window.isDrawn = true))")
    window.wait_for("window.isDrawn")
    return window.run("document.querySelectorAll('.crumb').length")


def crumbs_on_press_and_release(browser, **pointer):
    with browser.new_pond() as [window]:
        window.ask("Page.enable")
        window.ask("Page.addScriptToEvaluateOnNewDocument", source=STOP_TIME)
        window.load()
        return [crumbs_after(window, event, **pointer) for event in ["mousePressed", "mouseReleased"]]


if __name__ == "__main__":
    with chromium.start() as browser:
        assert crumbs_on_press_and_release(browser, button="left") == [3, 3]
        assert crumbs_on_press_and_release(browser, button="right") == [0, 0]
        assert crumbs_on_press_and_release(browser, button="left", pointerType="pen") == [0, 3]
