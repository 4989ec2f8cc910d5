#!/usr/bin/env python3
"""Plays the built page in Chromium, kills the browser, and checks what it reopens with."""
import json
import time

from chromium import Browser, run_with_page

ROUND_A = {
    "seed": 12,
    "answers": [
        {"kind": kind, "degrees": 20 * (i + 1), "ms": ms, "is_correct": True}
        for i, (kind, ms) in enumerate(
            zip(["same", "mirror"] * 4, [1400, 3000, 2200, 3000, 3000, 3000, 3800, 3000])
        )
    ],
    "pairs_dealt": 8,
}


def play(address, profile):
    # This is all that the page kept before it had to outlast a killed browser.
    with Browser(profile) as browser:
        browser.open(address)
        browser.run(f"localStorage.setItem('family', {json.dumps(json.dumps(ROUND_A))})")
        browser.quit()

    with Browser(profile) as browser:
        browser.open(address)
        browser.expect_only(8)
        for go_on in ["Carry on"] + ["Next"] * 6:
            browser.press(go_on)
            browser.press("Same")
        browser.wait_for("counts.at(-1) == 15")
        time.sleep(2)

    with Browser(profile) as browser:
        browser.open(address)
        browser.expect_only(15)
        browser.press("New family")
        browser.press("Forget and start over")
        browser.wait_for("counts.at(-1) == 0")
        time.sleep(2)

    with Browser(profile) as browser:
        browser.open(address)
        browser.expect_only(0)


run_with_page(play)
