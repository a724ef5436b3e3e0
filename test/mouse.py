#!/usr/bin/env python3
"""Holding each of the mouse's buttons on the trail."""
import sys
import unittest

sys.dont_write_bytecode = True
from support.chromium import open_game

AHEAD_OF_THE_HOUSE = (480, 200)


class Mouse(unittest.TestCase):
    def test_only_the_left_button_leads_the_horse(self):
        for button, gait in [("left", "Charge"), ("right", "Gallop"), ("middle", "Gallop")]:
            with self.subTest(button), open_game(960, 640) as tab:
                tab.press(".title-card .primary")
                tab.hold_mouse(button, AHEAD_OF_THE_HOUSE)
                tab.ride_for(1)
                self.assertEqual(tab.texts(".gaits [aria-current=true]"), [gait])

                # A pause would leave the horse at a gallop too.
                self.assertEqual(tab.texts(".pause-dialog"), [])


unittest.main()
