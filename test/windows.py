#!/usr/bin/env python3
"""Pairs two creatures in one window of the built site, while a second is in sight and untouched.

A page test's tabs hear of each other's saves at once, but real windows hear a moment late. To try
more often than the gate does, give a number.
"""
import sys, time

import chromium

# What they start with. A child costs 55, and each window may drop a stray crumb that's worth 20.
BELLIES = {"Pip": 75, "Moss": 85}


def belly_of(window, name):
    window.click(name)
    window.wait_for(f'document.querySelector("aside h2").textContent == "{name}"')
    return int(window.run('document.querySelector("[aria-label=Belly]").ariaValueNow'))


def do_parents_pay(browser):
    with browser.new_pond(windows=2) as [played, untouched]:
        assert untouched.run("document.visibilityState") == "visible"
        for label in ["Pair", "With Moss", "Set afloat"]:
            played.click(label)
        time.sleep(1)
        return all(belly_of(window, name) <= before - 55 + 2 * 20
                   for window in [played, untouched] for name, before in BELLIES.items())


if __name__ == "__main__":
    tries = int(sys.argv[1]) if len(sys.argv) > 1 else 8
    with chromium.start() as browser:
        undone = sum(not do_parents_pay(browser) for _ in range(tries))
    assert undone == 0, f"the pairing's cost was undone in {undone} of {tries} tries"
