#!/usr/bin/env python3
"""Plays the built page with room for the save and none for its backup.

A page test can only fill both at once.
"""
from chromium import Browser, run_with_page

NOTICE = "Your changes couldn't be saved on this device."


def play(address, profile):
    with Browser(profile) as browser:
        # Files count against this quota, and local storage doesn't.
        browser.call("Storage.overrideQuotaForOrigin", origin=address.rstrip("/"), quotaSize=1)
        browser.open(address)
        browser.press("Start")
        browser.press("Same")
        browser.wait_for("document.querySelector('[role=alert]')")
        shown = browser.run("[...buttons.children].map(it => it.ariaLabel ?? it.textContent)")
        assert shown == ["Next", NOTICE], f"the notice should be beside Next: {shown}"

        browser.open(address)
        browser.expect_only(1)


run_with_page(play)
