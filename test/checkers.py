#!/usr/bin/env python3
"""Real checkers that hang, crash, flood or leave a process running."""
import sys
import unittest

sys.dont_write_bytecode = True
from harness import AWAITS_PID, HANGS, DeliveryTest


class Checkers(DeliveryTest):
    def test_a_failure_kills_all_that_a_later_checker_started(self):
        chapters = [f"{AWAITS_PID}; sleep 1", f"{AWAITS_PID}; echo teh >&2; exit 1", HANGS]
        report = self.finish(self.start(chapters), code=1, published=1)
        self.assertIn("exited with code 1\n    teh\n3. 3.md: canceled\n", report)
        self.assert_checker_is_gone()

    def test_a_timeout_kills_a_checker(self):
        report = self.finish(self.start([HANGS], "--check-timeout", "2s"), code=1, published=0)
        self.assertIn("timed out after 2s", report)
        self.assert_checker_is_gone()

    def test_a_checker_that_leaves_work_running_has_not_passed(self):
        report = self.finish(self.start([HANGS.replace("wait", AWAITS_PID)]), code=1, published=0)
        self.assertIn("left a process running", report)
        self.assert_checker_is_gone()

    def test_a_checker_that_crashes_has_not_passed(self):
        report = self.finish(self.start(["kill -KILL $$"]), code=1, published=0)
        self.assertIn("killed by signal 9", report)

    def test_a_checker_is_not_given_the_token(self):
        self.finish(self.start(['test -z "$PUBLISH_TOKEN"']), code=0, published=1)

    def test_two_commands_can_be_given_to_a_shell_in_quotes(self):
        check = """sh -c 'test -s "$1" && grep -q ^# "$1"' sh"""
        report = self.finish(self.start(["# One", "Two"], check=check), code=1, published=1)
        self.assertIn(f"1. 1.md: published\n2. 2.md: FAILED: the check `{check}` exited with code 1\n", report)

    def test_awk_does_not_take_a_name_for_an_assignment(self):
        (self.folder / "ch1=x.md").write_text("teh\n")
        check = "awk '/teh/{exit 1}'"
        report = self.finish(self.start_in_shell(f'deliver --numbered --check "{check}" ch1=x.md'), code=1, published=0)
        self.assertIn(f"1. ch1=x.md: FAILED: the check `{check}` exited with code 1\n", report)

    def test_a_flood_of_output_is_cut(self):
        report = self.finish(self.start(["yes typo | head -c 200000000; exit 1"]), code=1, published=0)
        self.assertLess(len(report), 20_000)


unittest.main()
