#!/usr/bin/env python3
"""The colors of the clock to the rock."""
import sys
import unittest

sys.dont_write_bytecode = True
from support.chromium import open_game

INK, GOLD, CLEAR = "rgb(43, 33, 24)", "rgb(255, 210, 63)", "rgba(0, 0, 0, 0)"


class Clock(unittest.TestCase):
    def test_the_clock_turns_gold_on_a_dark_ground_five_seconds_from_the_rock(self):
        with open_game(960, 640) as tab:
            tab.press(".title-card .primary")
            tab.ride_for(20)
            for words, colors in [("Rock in 6 s", [INK, CLEAR]), ("Rock in 5 s", [GOLD, INK])]:
                tab.ride_for(1)
                self.assertEqual(tab.texts(".clock"), [words])
                self.assertEqual(tab.colors(".clock"), colors)


unittest.main()
