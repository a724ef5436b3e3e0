#!/usr/bin/env python3
"""Tapping Pause twice, with any window, font, zoom and amount of small print."""
import random
import sys
import unittest

sys.dont_write_bytecode = True
from support.chromium import open_game

PAUSE = "[aria-label=Pause]"

# These are "Ride this bill again" and "Start the day again". Each would put the clock back.
COSTLY_BUTTONS = [".pause-dialog button:nth-child(2)", ".pause-dialog button:nth-child(3)"]


def set_small_print_height(tab, pixels):
    """Stands in for the explanations, since it takes a whole ride to bring six into force."""
    tab.evaluate(f"""{{
      const sheet = new CSSStyleSheet()
      sheet.replaceSync(".briefing::before {{ content: ''; height: {pixels}px }}")
      document.adoptedStyleSheets = [sheet]
    }}""")


def zoom_in_on_pause(tab, zoom):
    tab.send("Emulation.setPageScaleFactor", pageScaleFactor=zoom)
    tab.evaluate(f"document.querySelector('{PAUSE}').scrollIntoView()")
    tab.settle()


class Pause(unittest.TestCase):
    def expect_second_taps_to_cost_nothing(self, tab):
        for button in COSTLY_BUTTONS:
            while tab.texts(".clock") == ["Rock in 26 s"]:
                tab.ride_for(1)
            clock = tab.texts(".clock")
            zoom_in_on_pause(tab, tab.zoom())
            [(left, top, right, bottom)] = tab.boxes(PAUSE)
            tab.tap(tab.middle_of(PAUSE))

            # The second tap is on the part of Pause's place that's nearest to the button.
            x, y = tab.middle_of(button)
            tab.tap((min(max(x, left), right - 1), min(max(y, top), bottom - 1)))
            self.assertEqual(tab.texts(".clock, .pause-dialog"), clock, button)

    def test_a_second_tap_never_costs_the_ride_or_the_second_chance(self):
        rng = random.Random(1)
        with open_game(320, 320, is_phone=True) as tab:
            tab.press(".title-card .primary")
            for is_zoomed in [False] * 24 + [True] * 12:
                width, height = rng.randint(320, rng.choice([400, 950])), rng.randint(320, 700)
                font, small_print = rng.randint(16, 24), rng.choice([0, rng.randint(60, 600)])
                zoom = rng.uniform(1.2, 3) if is_zoomed else 1
                with self.subTest(size=(width, height), font=font, small_print=small_print, zoom=zoom):
                    tab.resize(width, height)
                    tab.set_font(font)
                    set_small_print_height(tab, small_print)
                    zoom_in_on_pause(tab, zoom)
                    self.expect_second_taps_to_cost_nothing(tab)


unittest.main()
