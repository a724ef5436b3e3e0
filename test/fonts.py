#!/usr/bin/env python3
"""The ride's layout, with the browser's larger fonts."""
import sys
import unittest

sys.dont_write_bytecode = True
from support.chromium import open_game


def overlap(first, second):
    return all(first[axis] < second[axis + 2] and second[axis] < first[axis + 2] for axis in (0, 1))


class Fonts(unittest.TestCase):
    def test_a_laptop_shows_the_count_the_clock_and_the_first_result(self):
        with open_game(1366, 720, font=24) as tab:
            tab.press(".title-card .primary")
            self.assertEqual(tab.texts(".clock, .figures span"), ["Rock in 26 s", "Aye 12", "12 No"])
            for seconds, parts in [(0, ".clock, .figures span"), (29, ".announcement, .count")]:
                tab.ride_for(seconds)
                for width, font in [(1366, 24), (1200, 24), (1280, 24), (1440, 24), (1200, 20)]:
                    with self.subTest(parts, width=width, font=font):
                        tab.resize(width, 720)
                        tab.set_font(font)
                        tab.settle()
                        self.assertTrue(tab.is_in_sight(parts))
                        [orders] = tab.boxes(".order")
                        self.assertFalse(any(overlap(orders, box) for box in tab.boxes(parts)))

    def test_a_phone_shows_all_four_gaits(self):
        for width, height in [(390, 760), (320, 568)]:
            with self.subTest(width=width), open_game(width, height, is_phone=True, font=24) as tab:
                tab.press(".title-card .primary")
                self.assertTrue(tab.is_in_sight(".gaits li"))
                for button in tab.boxes(".tools button"):
                    self.assertFalse(any(overlap(button, gait) for gait in tab.boxes(".gaits li")))


unittest.main()
