#!/usr/bin/env python3
"""Pinching, on a phone."""
import sys
import unittest

sys.dont_write_bytecode = True
from support.chromium import open_game

MIDDLE = (195, 380)


def open_on_phone():
    return open_game(390, 760, is_phone=True)


class Zoom(unittest.TestCase):
    def expect_whole_ride(self, tab):
        self.assertEqual(tab.zoom(), 1)
        for part in [".figures span", ".clock", ".gaits", ".tools button"]:
            self.assertTrue(tab.is_in_sight(part), part)

    def test_a_pinch_undoes_the_zoom_that_the_gazette_was_read_at(self):
        with open_on_phone() as tab:
            tab.press(".title-card .primary")
            tab.ride_for(190)
            tab.settle()
            tab.pinch(MIDDLE, 100, 200)
            self.assertAlmostEqual(tab.zoom(), 1.5, delta=0.2)
            tab.tap(tab.middle_of(".gazette .primary"))
            tab.pinch(MIDDLE, 300, 100)
            self.expect_whole_ride(tab)


unittest.main()
