#!/usr/bin/env python3
"""Lost replies, refusals, counts and corrections, over real connections."""
import itertools
import sys
import unittest

sys.dont_write_bytecode = True
import fake_service
from harness import DeliveryTest


class ServiceCalls(DeliveryTest):
    def test_a_lost_reply_publishes_nothing_twice(self):
        self.service.loses_replies_to = [1, 2]
        report = self.finish(self.start(["# one", "# two"]), code=0, published=2)
        self.assertIn("1. 1.md: published\n2. 2.md: published\n", report)
        self.assertEqual(self.service.uploads, [1, 1, 2, 2])

    def test_a_refusal_after_a_lost_reply_on_a_kept_connection_leaves_doubt(self):
        self.service.loses_replies_to = [2]
        self.service.refusal, self.service.room = "the book is closed", 2
        report = self.finish(self.start(["# one", "# two"]), code=3, published=2)
        self.assertIn("1. 1.md: published\n2. 2.md: UNCONFIRMED: ", report)

    def test_one_attempt_sends_one_request_even_on_a_kept_connection(self):
        self.service.loses_replies_to = [2]
        self.finish(self.start(["# one", "# two"], "--attempts", "1"), code=3, published=2)
        self.assertEqual(self.service.uploads, [1, 2])
        self.assertEqual(self.service.connections, 2)  # One is for asking what it has.

    def test_a_huge_refusal_is_cut_and_not_retried(self):
        self.service.refusal = "x" * (17 << 20)
        report = self.finish(self.start(["# one"]), code=1, published=0)
        self.assertIn(f"1 attempt: the service answered 403\n    {'x' * 1024}\n", report)

    def test_a_second_run_counts_what_the_first_published(self):
        self.finish(self.start(["# One", "# Two"]), code=0, published=2)
        report = self.finish(self.start(["# One!", "# Two", "# Three"]), code=1, published=2)
        self.assertIn("2. 2.md: canceled (an earlier run published this number)\n", report)
        self.assertIn("3. 3.md: canceled\n\nPublished 2 of 3 chapters.\n", report)

    def test_a_service_that_only_takes_uploads_still_gets_them(self):
        self.service.tells = False
        report = self.finish(self.start(["true", "false"]), code=1, published=1)
        self.assertIn("Published at least 1 of 2 chapters.\n", report)

    def test_a_correction_whose_reply_is_lost_keeps_its_condition(self):
        self.service.books["tale"] = [b"# One", b"# Two"]
        self.service.loses_replies_to = [2]
        process = self.start(["# One", "# Two!", "# Three"], "--revise", "2")
        report, log = process.communicate(timeout=50)
        self.assertEqual((process.returncode, self.service.books["tale"]), (0, [b"# One", b"# Two!", b"# Three"]))
        self.assertIn("2. 2.md: revised\n3. 3.md: published\n", report)
        self.assertNotIn("--revise", log)

        tag = '"' + fake_service.hash_of(b"# Two") + '"'
        self.assertEqual((self.service.uploads, self.service.conditions), ([2, 2, 3], [tag, tag, None]))

    def test_a_correction_does_not_replace_a_text_that_was_not_listed(self):
        self.service.books["tale"] = [b"# Un"]
        self.service.fixed_listing = {"chapters": 1, "sha256": [fake_service.hash_of(b"# One")]}
        report = self.finish(self.start(["# One!"], "--revise", "1"), code=1, published=1)
        self.assertIn("1. 1.md: FAILED: the upload failed after 1 attempt: the service answered 412 ", report)
        self.assertEqual(self.service.books["tale"], [b"# Un"])

    def test_without_hashes_it_says_that_revise_cannot_be_used(self):
        live = [b"# One", b"# Two", b"# Three"]
        self.service.books["tale"] = list(live)
        spoiled = [{}, {"sha256": list(map(fake_service.hash_of, live[:2]))}, {"sha256": 7}, None]
        for hashes, options in itertools.product(spoiled, [[], ["--revise", "2"]]):
            with self.subTest(hashes=hashes, options=options):
                self.service.tells = hashes is not None
                self.service.fixed_listing = {"chapters": 3, **(hashes or {})}
                process = self.start(["# One", "# Two!", "# Three", "# Four"], *options)
                log = process.communicate(timeout=50)[1]
                self.assertEqual((process.returncode, self.service.books["tale"]), (1, live))
                self.assertEqual(log.count("--revise can't be used"), 1 if options else 0)


unittest.main()
