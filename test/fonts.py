#!/usr/bin/env python3
"""The ride's layout, with the browser's larger fonts."""
import itertools
import random
import sys
import unittest

sys.dont_write_bytecode = True
from support.chromium import open_game

PARTS = [".bill", ".count", ".announcement", ".in-force", ".gaits", ".tools"]

# Phones, and either side of each change in the layout.
WINDOWS = [
    (320, 320), (321, 320), (320, 400), (320, 401), (320, 568), (359, 640), (360, 640), (390, 760),
    (402, 401), (430, 320), (431, 320), (559, 320), (560, 320), (600, 599), (600, 600), (601, 520),
    (601, 521), (620, 800), (621, 800), (844, 390), (960, 700), (961, 700), (1150, 521), (1151, 521),
    (1150, 2560), (1151, 2560), (320, 2560), (2560, 320), (2560, 2560),
]

# No one moment of a ride has all of these, so they're written over the second result.
WRITE_LONGEST_WORDS = """{
  const write = (selector, text) => document.querySelector(selector).textContent = text
  for (const title of [".bill h2", ".announcement .caption"]) write(title, "Scarecrow Pensions Bill")
  for (const law of [".bill .law", ".announcement .law"]) {
    write(law, "Bagpipes shall be played only in the next county.")
  }
  write(".small-print b", "Free Vote.")
  document.querySelector(".small-print").lastChild.textContent = " Two members rebel on each bill."
  write(".order b", "Get Dame Prudence Stiff to vote Aye")
  write(".change", "Repealed: Long Whip, Boundary, Free Vote, Sulks and Mud")
  write(".outcome", "✓ Orders carried out")
  const fog = document.querySelector(".in-force b")
  for (const textContent of ["Boundary", "Sulks", "Free Vote", "Mud", "Long Whip"]) {
    fog.after(Object.assign(fog.cloneNode(), { textContent }))
  }
}"""


def overlap(first, second):
    return all(first[axis] < second[axis + 2] and second[axis] < first[axis + 2] for axis in (0, 1))


def faults_in_layout(tab):
    boxes = {part: tab.boxes(part)[0] for part in PARTS}
    faults = {f"{part} is cut off" for part in PARTS if not tab.is_in_sight(part)}
    faults |= {f"{part} spills" for part in PARTS if tab.overflows(part)}
    for first, second in itertools.combinations(PARTS, 2):
        if overlap(boxes[first], boxes[second]):
            faults.add(f"{first} meets {second}")

    # The camera keeps the riders above this.
    faults |= {f"{part} is too high" for part in PARTS[-2:] if boxes[part][1] < tab.height - 60}
    return faults


class Fonts(unittest.TestCase):
    def test_a_laptop_shows_the_count_the_clock_and_the_first_result(self):
        with open_game(1366, 720, font=24) as tab:
            tab.press(".title-card .primary")
            self.assertEqual(tab.texts(".clock, .figures span"), ["Rock in 26 s", "Aye 12", "12 No"])
            for seconds, parts in [(0, ".clock, .figures span"), (29, ".announcement, .count")]:
                tab.ride_for(seconds)
                for width, font in [(1366, 24), (1200, 24), (1280, 24), (1440, 24), (1200, 20)]:
                    with self.subTest(parts, width=width, font=font):
                        tab.resize(width, 720)
                        tab.set_font(font)
                        tab.settle()
                        self.assertTrue(tab.is_in_sight(parts))
                        [orders] = tab.boxes(".order")
                        self.assertFalse(any(overlap(orders, box) for box in tab.boxes(parts)))

    def test_a_phone_shows_all_four_gaits(self):
        for width, height in [(390, 760), (320, 568)]:
            with self.subTest(width=width), open_game(width, height, is_phone=True, font=24) as tab:
                tab.press(".title-card .primary")
                self.assertTrue(tab.is_in_sight(".gaits li"))
                for button in tab.boxes(".tools button"):
                    self.assertFalse(any(overlap(button, gait) for gait in tab.boxes(".gaits li")))

    def test_in_any_window_every_part_is_whole_and_as_clear_as_with_the_usual_font(self):
        rng = random.Random(1)
        for is_phone in [False, True]:
            drawn = [[rng.randint(320, rng.choice([700, 1600])) for _ in "xy"] for _ in range(30)]
            with open_game(390, 640, is_phone) as tab:
                tab.press(".title-card .primary")
                tab.ride_for(55)
                tab.evaluate(WRITE_LONGEST_WORDS)
                tab.settle()
                for width, height in WINDOWS + drawn:
                    tab.resize(width, height)
                    tab.set_font(16)

                    # In a narrow window the result covers the count on purpose.
                    allowed = faults_in_layout(tab) & {".count meets .announcement"}
                    for font in [16, rng.randint(17, 23), 24]:
                        with self.subTest(is_phone=is_phone, size=(width, height), font=font):
                            tab.set_font(font)
                            self.assertEqual(faults_in_layout(tab) - allowed, set())

    def test_the_lettering_grows_with_the_font_where_there_is_room(self):
        with open_game(1920, 1080) as tab:
            tab.press(".title-card .primary")
            for size in [(1920, 1080), (1024, 800), (600, 1024), (900, 500)]:
                tab.resize(*size)
                widths = []
                for font in [16, 24]:
                    tab.set_font(font)
                    tab.settle()
                    widths.append([box[2] - box[0] for box in tab.boxes(".order b, .figures b")])
                for usual, large in zip(*widths):
                    self.assertAlmostEqual(large / usual, 1.5, delta=0.05, msg=size)


unittest.main()
