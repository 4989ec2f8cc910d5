#!/usr/bin/env python3
"""Sends the built page a press that's stamped after 45 s, but comes before its timer runs out.

A page test can't set an event's time stamp.
"""
import time

from chromium import Browser, run_with_page


def answer_stamped(browser, go_on, seconds):
    browser.press(go_on)
    browser.wait_for("document.querySelector('[aria-label=Same]:enabled')")

    # The pair's clock starts at its first frame, so the stamp is counted from just after that.
    browser.run("window.is_timing = false; requestAnimationFrame(() => is_timing = true)")
    browser.wait_for("is_timing")
    time.sleep(0.6)
    box = browser.run("document.querySelector('[aria-label=Same]').getBoundingClientRect().toJSON()")
    click = {"x": box["x"] + 10, "y": box["y"] + 10, "button": "left", "clickCount": 1}
    stamp = time.time() + seconds
    for event in ["mousePressed", "mouseReleased"]:
        browser.call("Input.dispatchMouseEvent", type=event, timestamp=stamp, **click)


def play(address, profile):
    with Browser(profile) as browser:
        browser.open(address)
        answer_stamped(browser, "Start", 46)

        # This gives up after 30 s, so the page's own timer can't be what it sees.
        browser.wait_for("document.querySelector('.prompt h2').textContent == 'Time ran out'")
        browser.expect_only(0)
        assert browser.run("JSON.parse(localStorage.family).answers") == []

        # An earlier stamp is taken at its word, so it was the stamp that put the first pair away.
        answer_stamped(browser, "Start", 30)
        browser.wait_for("counts.at(-1) == 1")
        ms = browser.run("JSON.parse(localStorage.family).answers[0].ms")
        assert 29_900 < ms <= 45_000, f"the answer should be timed by its stamp, and took {ms} ms"


run_with_page(play)
