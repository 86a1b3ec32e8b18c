#!/usr/bin/env python3
"""The beat goes by when each press was made, though a busy page may hear of it much later.

A page test always runs a frame just before a press, so it can't make one late.
"""
import time

from chromium import open_match, wait_until

with open_match() as page:
    made_at = time.time()
    for turn, delay in enumerate([0.5, 0.5, 1.5], 1):
        made_at += 0.5
        time.sleep(delay)
        page.press(" ", timestamp=made_at)
        wait_until("the pestle lands", lambda: page.says(f"{turn} – {turn}"))
    assert page.says("1 rose"), "three even presses grew no rose"
