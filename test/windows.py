#!/usr/bin/env python3
"""Plays the built site in two real windows.

A page test's tabs hear of each other's saves at once, and its storage is either full or not. Real
windows hear a moment late, and a real storage may have room for one save and not for another. To try
pairing more often than the gate does, give a number.
"""
import sys, time

import chromium

# What they start with. A child costs 55, and each window may drop a stray crumb that's worth 20.
BELLIES = {"Pip": 75, "Moss": 85}


def belly_of(window, name):
    window.click(name)
    window.wait_for(f'document.querySelector("aside h2").textContent == "{name}"')
    return int(window.run('document.querySelector("[aria-label=Belly]").ariaValueNow'))


def do_parents_pay(browser):
    with browser.new_pond(windows=2) as [played, untouched]:
        assert untouched.run("document.visibilityState") == "visible"
        for label in ["Pair", "With Moss", "Set afloat"]:
            played.click(label)
        time.sleep(1)
        return all(belly_of(window, name) <= before - 55 + 2 * 20
                   for window in [played, untouched] for name, before in BELLIES.items())


# Leaves 40 characters free. Another window hears of each write in turn, and has room until it hears
# of the last, which is the one that ends in a full stop.
FILL_STORAGE = """{
    let size = 0
    for (let step = 1 << 23; step >= 1; step /= 2) {
        try { localStorage.filler = "x".repeat(size + step); size += step } catch {}
    }
    localStorage.filler = "x".repeat(size - 41) + "."
}"""


def set_afloat(window, name):
    for label in ["Fold your own", "Make this fold"]:
        window.click(label)
    window.run('document.querySelector("form input").select()')
    window.ask("Input.insertText", text=name)
    window.click("Set afloat")


def wait_for_pond(window, names):
    window.wait_for(f'[...document.querySelectorAll(".roster b")].map(it => it.textContent) == "{names}"')


def check_full_storage(browser):
    with browser.new_pond(windows=2) as [a, b]:
        for label in ["Album", "Press into album: Moss"]:
            a.click(label)
        a.run(FILL_STORAGE)
        b.wait_for('localStorage.filler?.endsWith(".")')
        set_afloat(b, "Wren")
        b.wait_for("""document.body.textContent.includes("Wren couldn't be saved")""")
        a.click("Press into album: Bun")
        wait_for_pond(b, "Pinch,Skiff,Stilts,Pip,Wren")
        assert not a.run('localStorage.colony.includes("Wren")')

        a.run("delete localStorage.filler")
        wait_for_pond(a, "Pinch,Skiff,Stilts,Pip,Wren")
        set_afloat(b, "Lark")
        wait_for_pond(a, "Pinch,Skiff,Stilts,Pip,Wren,Lark")
        b.load()
        wait_for_pond(b, "Pinch,Skiff,Stilts,Pip,Wren,Lark")


if __name__ == "__main__":
    tries = int(sys.argv[1]) if len(sys.argv) > 1 else 8
    with chromium.start() as browser:
        check_full_storage(browser)
        undone = sum(not do_parents_pay(browser) for _ in range(tries))
    assert undone == 0, f"the pairing's cost was undone in {undone} of {tries} tries"
