#!/usr/bin/env python3
"""Pinching, on a phone."""
import itertools
import json
import pathlib
import random
import sys
import unittest

sys.dont_write_bytecode = True
from support.chromium import open_game

MIDDLE = (195, 380)

# Every button that leads into a ride, after the menu that it's in.
WAYS_IN = [
    ("title", ".title-card .primary"),
    ("pause", ".pause-dialog button:nth-child(1)"),
    ("pause", ".pause-dialog button:nth-child(2)"),
    ("pause", ".pause-dialog button:nth-child(3)"),
    ("gazette", ".masthead button:nth-child(1)"),
    ("gazette", ".masthead button:nth-child(2)"),
]


def open_on_phone():
    return open_game(390, 760, is_phone=True)


def open_menu(tab, menu):
    if menu == "gazette":
        record = pathlib.Path("site/src/golden/before_small_print.json").read_text()
        tab.evaluate(f"localStorage.gazette = {json.dumps(record)}")
        tab.visit(tab.evaluate("location.href"))
        tab.press(".title-card button:not(.primary)")
    if menu == "pause":
        tab.press(".title-card .primary")
        tab.press("[aria-label=Pause]")
    tab.settle()


class Zoom(unittest.TestCase):
    def expect_whole_ride(self, tab):
        self.assertEqual(tab.texts(".pause-dialog"), [])
        self.assertEqual(tab.zoom(), 1)
        for part in [".figures span", ".clock", ".gaits", ".tools button"]:
            self.assertTrue(tab.is_in_sight(part), part)

    def test_a_pinch_undoes_the_zoom_that_the_gazette_was_read_at(self):
        with open_on_phone() as tab:
            tab.press(".title-card .primary")
            tab.ride_for(190)
            tab.settle()
            tab.pinch(MIDDLE, 100, 200)
            self.assertAlmostEqual(tab.zoom(), 1.5, delta=0.2)
            tab.tap(tab.middle_of(".gazette .primary"))
            tab.pinch(MIDDLE, 300, 100)
            self.expect_whole_ride(tab)

    def test_every_menu_zooms_and_a_pinch_brings_back_the_ride_that_it_starts(self):
        rng = random.Random(1)
        for menu, button in WAYS_IN:
            with self.subTest(button), open_on_phone() as tab:
                open_menu(tab, menu)
                tab.pinch(tab.middle_of(".briefing, .masthead"), 100, rng.uniform(150, 300))
                self.assertGreater(tab.zoom(), 1.1)
                tab.press(button)
                tab.pinch((195, rng.uniform(20, 690)), 360, 40)
                self.expect_whole_ride(tab)

                # Once it's back, it stays.
                tab.pinch(MIDDLE, 100, 300)
                self.expect_whole_ride(tab)

    def test_two_fingers_anywhere_on_an_unzoomed_ride_leave_it_whole(self):
        with open_on_phone() as tab:
            tab.press(".title-card .primary")
            parts = ["canvas", ".bill", ".gaits", "[aria-label=Mute]", "[aria-label=Pause]"]
            for first, second in itertools.combinations(parts, 2):
                tab.slide([tab.middle_of(first), tab.middle_of(second)], [(5, 5), (385, 650)])
                self.expect_whole_ride(tab)

    def test_one_finger_leads_the_horse_while_the_ride_is_zoomed(self):
        with open_on_phone() as tab:
            tab.settle()
            tab.pinch(tab.middle_of(".briefing"), 100, 200)
            tab.press(".title-card .primary")
            tab.touch("touchStart", MIDDLE)
            tab.touch("touchMove", (195, 100))
            tab.settle()
            tab.ride_for(1)
            self.assertGreater(tab.zoom(), 1.1)
            self.assertEqual(tab.texts(".gaits [aria-current=true]"), ["Charge"])


unittest.main()
