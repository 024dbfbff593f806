#!/usr/bin/env python3
"""Real signals, and progress on a terminal that's paused."""
import os
import select
import signal
import sys
import termios
import time
import unittest

sys.dont_write_bytecode = True
from harness import HANGS, DeliveryTest


class InterruptsAndProgress(DeliveryTest):
    def paused_terminal(self):
        """Returns the two ends of a terminal whose user has pressed Ctrl-S."""
        screen, terminal = os.openpty()
        self.addCleanup(os.close, screen)
        self.addCleanup(os.close, terminal)
        termios.tcflow(terminal, termios.TCOOFF)
        return screen, terminal

    def test_an_interrupt_kills_the_checkers_and_reports(self):
        process = self.start(["true", HANGS])
        while process.poll() is None and not (self.service.uploads and (self.folder / "pid").exists()):
            time.sleep(0.05)

        process.send_signal(signal.SIGINT)
        report = self.finish(process, code=-signal.SIGINT, published=1)
        self.assertIn("1. 1.md: published\n2. 2.md: unfinished\n", report)
        self.assert_checker_is_gone()

    def test_a_paused_terminal_fails_no_chapter(self):
        screen, terminal = self.paused_terminal()
        process = self.start(["true", "sleep 0.5; echo fine"], "--check-timeout", "3s", stderr=terminal)
        time.sleep(4)
        termios.tcflow(terminal, termios.TCOON)
        self.finish(process, code=0, published=2)

        progress = b""
        while progress.count(b"\n") < 2 and select.select([screen], [], [], 10)[0]:
            progress += os.read(screen, 1000)

        self.assertEqual(progress, b"chapter 1 of 2 is published\r\nchapter 2 of 2 is published\r\n")

    def test_a_paused_terminal_holds_up_no_upload_and_no_interrupt(self):
        self.service.loses_replies_to = [1]
        process = self.start(["true", "true", HANGS], stderr=self.paused_terminal()[1])
        deadline = time.monotonic() + 20
        while not (self.service.uploads == [1, 1, 2] and (self.folder / "pid").exists()):
            self.assertLess(time.monotonic(), deadline)
            time.sleep(0.05)

        process.send_signal(signal.SIGINT)
        report = self.finish(process, code=-signal.SIGINT, published=2)
        self.assertIn("2. 2.md: published\n3. 3.md: unfinished\n", report)
        self.assert_checker_is_gone()

    def test_progress_after_an_interrupt_is_still_written(self):
        self.service.upload_seconds = 2
        process = self.start(["true", "true"])
        while process.poll() is None and not self.service.uploads:
            time.sleep(0.05)

        process.send_signal(signal.SIGINT)
        self.assertEqual(process.communicate(timeout=50)[1], "chapter 1 of 2 is published\n")


unittest.main()
