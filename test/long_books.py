#!/usr/bin/env python3
"""The largest books and chapters."""
import os
import sys
import unittest

sys.dont_write_bytecode = True
from harness import DeliveryTest


class LongBooks(DeliveryTest):
    def test_the_count_has_no_separators(self):
        chapters = ["false" if number == 1100 else "true" for number in range(1, 1201)]
        report = self.finish(self.start(chapters), code=1, published=1099)
        self.assertIn("\nPublished 1099 of 1200 chapters.\n", report)

        self.service.tells = False
        report = self.finish(self.start(chapters), code=1, published=1099)
        self.assertIn("\nPublished at least 1099 of 1200 chapters.\n", report)

    def test_a_long_book_arrives_intact(self):
        chapters = [b"", os.urandom(50 << 20)] + [f"chapter {n}".encode() for n in range(1998)]
        process = self.start(chapters, "--jobs", "16", "--buffer", "32", check="true")
        self.finish(process, code=0, published=2000)
        self.assertTrue(self.service.books["tale"] == chapters)
        self.assertEqual(self.service.uploads, list(range(1, 2001)))

        report = self.finish(self.start(chapters, "--recheck", check="false"), code=1, published=2000)
        self.assertEqual(report.count(" (an earlier run published this number)\n"), 2000)
        self.assertIn("Published 2000 of 2000 chapters.\n", report)

    def test_only_the_new_chapter_of_a_long_live_book_is_checked_and_uploaded(self):
        chapters = [f"echo {number} >> checked".encode() for number in range(1, 20_002)]
        self.service.books["tale"] = chapters[:-1]
        report = self.finish(self.start(chapters), code=0, published=20_001)
        self.assertEqual((self.folder / "checked").read_text(), "20001\n")
        self.assertEqual(self.service.uploads, [20_001])
        self.assertEqual(report.count(": already published\n"), 20_000)
        self.assertTrue(report.endswith("20001.md: published\n\nPublished 20001 of 20001 chapters.\n"))

    def test_one_run_inserts_a_chapter_at_the_start_of_a_long_book(self):
        chapters = [f"# {number}".encode() for number in range(2001)]
        self.service.books["tale"] = chapters[1:]
        report = self.finish(self.start(chapters, "--revise", "1-2000"), code=0, published=2001)
        self.assertTrue(self.service.books["tale"] == chapters)
        self.assertTrue(report.endswith("\nRevised 2000 chapters.\n"))

    def test_a_long_book_in_the_order_of_the_shell_is_numbered_by_its_names(self):
        chapters = [f"# {number}".encode() for number in range(1, 20_013)]
        for index, text in enumerate(chapters):
            (self.folder / f"ch{index + 1}.md").write_bytes(text)

        self.service.books["tale"] = chapters[:9_995]
        command = "deliver --check 'grep -q ^#' --numbered"
        log = self.start_in_shell(f"{command} ch1000?.md ch999?.md").communicate(timeout=50)[1]
        self.assertEqual(self.service.uploads, list(range(9_996, 10_010)))
        self.assertEqual(log.splitlines(), [f"chapter {n} of 10009 is published" for n in range(9_990, 10_010)])

        self.service.books["tale"] += chapters[10_009:20_000]
        report = self.finish(self.start_in_shell(f"{command} ch*.md"), code=0, published=20_012)
        self.assertTrue(self.service.books["tale"] == chapters)
        self.assertTrue(report.endswith("20012. ch20012.md: published\n\nPublished 20012 of 20012 chapters.\n"))


unittest.main()
