#!/usr/bin/env python3
"""Runs the built program with real checkers, signals and sockets."""
import itertools
import os
import select
import signal
import subprocess
import sys
import tempfile
import termios
import threading
import time
import unittest
from pathlib import Path

sys.dont_write_bytecode = True
import fake_service

# Each chapter is a shell script that plays its own checker. This one starts a process that ignores
# SIGTERM, and records its id.
HANGS = """sh -c 'trap "" TERM; echo $$ > pid.new; mv pid.new pid; exec sleep 100' & wait"""
AWAITS_PID = "until [ -e pid ]; do sleep 0.05; done"


class Delivery(unittest.TestCase):
    def setUp(self):
        self.folder = Path(self.enterContext(tempfile.TemporaryDirectory(dir=".")))
        self.service = self.enterContext(fake_service.Service(0))
        threading.Thread(target=self.service.serve_forever, daemon=True).start()
        self.addCleanup(self.service.shutdown)

    def start(self, chapters, *options, check="sh", stderr=subprocess.PIPE):
        names = [f"{index + 1}.md" for index in range(len(chapters))]
        for name, text in zip(names, chapters):
            (self.folder / name).write_bytes(text if isinstance(text, bytes) else text.encode())

        words = [os.environ["PROGRAM"], "--book", "tale", "--check", check, *options, *names]
        return self.spawn(words, stderr)

    def start_in_shell(self, script):
        """Runs a shell script, in which `deliver` is the command with its --book."""
        return self.spawn(["sh", "-c", f'deliver() {{ "$PROGRAM" --book tale "$@"; }}; {script}'])

    def spawn(self, words, stderr=subprocess.PIPE):
        url = f"http://127.0.0.1:{self.service.server_port}"
        process = subprocess.Popen(
            words,
            cwd=self.folder,
            env={**os.environ, "PUBLISH_URL": url, "PUBLISH_TOKEN": fake_service.TOKEN},
            stdout=subprocess.PIPE,
            stderr=stderr,
            text=True,
        )
        self.addCleanup(process.kill)
        return process

    def finish(self, process, code, published):
        report, log = process.communicate(timeout=50)
        self.assertEqual(process.returncode, code, report[-2000:] + (log or "")[-2000:])
        self.assertEqual(len(self.service.books.get("tale", [])), published)
        return report

    def paused_terminal(self):
        """Returns the two ends of a terminal whose user has pressed Ctrl-S."""
        screen, terminal = os.openpty()
        self.addCleanup(os.close, screen)
        self.addCleanup(os.close, terminal)
        termios.tcflow(terminal, termios.TCOOFF)
        return screen, terminal

    def assert_checker_is_gone(self):
        with self.assertRaises(ProcessLookupError):
            os.kill(int((self.folder / "pid").read_text()), 0)

    def test_a_failure_kills_all_that_a_later_checker_started(self):
        chapters = [f"{AWAITS_PID}; sleep 1", f"{AWAITS_PID}; echo teh >&2; exit 1", HANGS]
        report = self.finish(self.start(chapters), code=1, published=1)
        self.assertIn("exited with code 1\n    teh\n3. 3.md: canceled\n", report)
        self.assert_checker_is_gone()

    def test_a_timeout_kills_a_checker(self):
        report = self.finish(self.start([HANGS], "--check-timeout", "2s"), code=1, published=0)
        self.assertIn("timed out after 2s", report)
        self.assert_checker_is_gone()

    def test_an_interrupt_kills_the_checkers_and_reports(self):
        process = self.start(["true", HANGS])
        while process.poll() is None and not (self.service.uploads and (self.folder / "pid").exists()):
            time.sleep(0.05)

        process.send_signal(signal.SIGINT)
        report = self.finish(process, code=-signal.SIGINT, published=1)
        self.assertIn("1. 1.md: published\n2. 2.md: unfinished\n", report)
        self.assert_checker_is_gone()

    def test_a_checker_that_leaves_work_running_has_not_passed(self):
        report = self.finish(self.start([HANGS.replace("wait", AWAITS_PID)]), code=1, published=0)
        self.assertIn("left a process running", report)
        self.assert_checker_is_gone()

    def test_a_checker_that_crashes_has_not_passed(self):
        report = self.finish(self.start(["kill -KILL $$"]), code=1, published=0)
        self.assertIn("killed by signal 9", report)

    def test_a_checker_is_not_given_the_token(self):
        self.finish(self.start(['test -z "$PUBLISH_TOKEN"']), code=0, published=1)

    def test_two_commands_can_be_given_to_a_shell_in_quotes(self):
        check = """sh -c 'test -s "$1" && grep -q ^# "$1"' sh"""
        report = self.finish(self.start(["# One", "Two"], check=check), code=1, published=1)
        self.assertIn(f"1. 1.md: published\n2. 2.md: FAILED: the check `{check}` exited with code 1\n", report)

    def test_awk_does_not_take_a_name_for_an_assignment(self):
        (self.folder / "ch1=x.md").write_text("teh\n")
        check = "awk '/teh/{exit 1}'"
        report = self.finish(self.start_in_shell(f'deliver --numbered --check "{check}" ch1=x.md'), code=1, published=0)
        self.assertIn(f"1. ch1=x.md: FAILED: the check `{check}` exited with code 1\n", report)

    def test_a_flood_of_output_is_cut(self):
        report = self.finish(self.start(["yes typo | head -c 200000000; exit 1"]), code=1, published=0)
        self.assertLess(len(report), 20_000)

    def test_a_lost_reply_publishes_nothing_twice(self):
        self.service.loses_replies_to = [1, 2]
        report = self.finish(self.start(["# one", "# two"]), code=0, published=2)
        self.assertIn("1. 1.md: published\n2. 2.md: published\n", report)
        self.assertEqual(self.service.uploads, [1, 1, 2, 2])

    def test_a_refusal_after_a_lost_reply_on_a_kept_connection_leaves_doubt(self):
        self.service.loses_replies_to = [2]
        self.service.refusal, self.service.room = "the book is closed", 2
        report = self.finish(self.start(["# one", "# two"]), code=3, published=2)
        self.assertIn("1. 1.md: published\n2. 2.md: UNCONFIRMED: ", report)

    def test_one_attempt_sends_one_request_even_on_a_kept_connection(self):
        self.service.loses_replies_to = [2]
        self.finish(self.start(["# one", "# two"], "--attempts", "1"), code=3, published=2)
        self.assertEqual(self.service.uploads, [1, 2])
        self.assertEqual(self.service.connections, 2)  # One is for asking what it has.

    def test_a_huge_refusal_is_cut_and_not_retried(self):
        self.service.refusal = "x" * (17 << 20)
        report = self.finish(self.start(["# one"]), code=1, published=0)
        self.assertIn(f"1 attempt: the service answered 403\n    {'x' * 1024}\n", report)

    def test_a_named_pipe_fails_in_its_turn(self):
        os.mkfifo(self.folder / "pipe.md")
        report = self.finish(self.start(["true"], "pipe.md"), code=1, published=0)
        self.assertIn("1. pipe.md: FAILED: it can't be read: it's a pipe, a socket or a device", report)

    def test_a_file_that_arrives_late_is_not_published_under_two_names(self):
        # Chapter 1's checker saves 2.md.
        (self.folder / "1.md").write_text("echo true > 2.md")
        command = "deliver --check sh -j 1 1.md 2.md $PWD/2.md"
        report = self.finish(self.start_in_shell(command), code=1, published=1)
        self.assertIn("2. 2.md: FAILED: it can't be read: no such file or folder\n", report)
        self.assertIn("/2.md: canceled\n\nPublished 1 of 3 chapters.\n", report)

        self.finish(self.start_in_shell(command), code=2, published=1)
        self.assertEqual(self.service.uploads, [1])

    def test_a_chapter_that_is_saved_again_before_its_turn_is_published(self):
        # Chapter 2's checker saves 1.md and then 3.md by a rename, so 3.md can get 1.md's old inode.
        saves = "for name in 1.md 3.md; do echo true > new; mv new $name; done"
        self.finish(self.start(["true\n", f"sleep 0.1; {saves}", "false"], "-j", "1"), code=0, published=3)

    def test_a_file_that_is_moved_to_a_later_name_is_not_published_again(self):
        report = self.finish(self.start(["true", "mv 1.md 3.md", "true"], "-j", "1"), code=1, published=2)
        self.assertIn("3. 3.md: FAILED: it's the same file as chapter 1\n", report)

    def test_standard_input_is_not_published_unchecked(self):
        (self.folder / "spell").write_text('! grep teh "$1"')
        process = self.start_in_shell("echo teh > 1.md; deliver --check 'sh spell' /dev/stdin < 1.md")
        report = self.finish(process, code=1, published=0)
        self.assertIn("1. /dev/stdin: FAILED: it's this command's own input or output\n", report)

    def test_by_any_name_a_published_text_is_the_one_that_its_checkers_read(self):
        # This checker passes whatever it finds, even nothing, as `! grep` does.
        (self.folder / "look").write_text('test -f "$1" && cat "$1" >> seen; true')
        names = [("1.md", ""), ("$PWD/1.md", ""), ("/dev/stdin", "< 1.md"), ("/dev/stdout", ">> 1.md")]
        for folder, number in itertools.product(["/dev/fd", "/proc/self/fd"], [0, 1, 2, 3, 9]):
            names.append((f"{folder}/{number}", f"{number}<> 1.md"))

        for (name, redirection), links in itertools.product(names, range(3)):
            with self.subTest(name=name, links=links):
                self.service.books.clear()
                process = self.start_in_shell(
                    f"echo text > 1.md; : > seen; ln -sf {name} link; ln -sf link far; "
                    f"deliver --check 'sh look' --check 'sh look' {[name, 'link', 'far'][links]} {redirection}"
                )
                process.communicate(timeout=50)
                published = self.service.books.get("tale", [])
                if published or not redirection:
                    self.assertEqual(published, [b"text\n"])
                    self.assertEqual((self.folder / "seen").read_text(), "text\n" * 2)

    def test_a_draft_that_is_put_back_with_its_time_is_not_published_unchecked(self):
        # The editor tries a correction while the checker runs, and then goes back to the draft.
        (self.folder / "spell").write_text(
            'cp -p "$1" kept; echo the > "$1"; sleep 0.1; ! grep teh "$1"; code=$?; cp -p kept "$1"; exit $code'
        )
        report = self.finish(self.start(["teh"], check="sh spell"), code=1, published=0)
        self.assertIn("1. 1.md: FAILED: it changed while it was being checked\n", report)

    def test_a_chapter_fails_just_if_another_text_stood_in_for_it(self):
        # The chapter's name is `book/link` or `book/text`, and `book/twin` is a hard link to the text.
        swaps = [
            ("echo the > {0}", "echo teh > {0}; touch -r kept {0}"),
            ("cp -p other {0}", "cp -p kept {0}"),
            ("mv {0} away; cp -p other {0}", "mv away {0}"),
            ("mv {0} away; ln -s ../other {0}", "mv away {0}"),
        ]
        routes = [("text", "text"), ("link", "text"), ("link", "link")]
        cases = [(name, target, swap, False) for name, target in routes for swap in swaps]
        cases += [(name, "twin", swap, False) for name in ["text", "link"] for swap in swaps[:2]]
        # Reading it, or working beside it, is no change.
        cases += [(name, name, ("cat {0} > book/notes", "rm book/notes"), True) for name in ["text", "link"]]

        for name, target, (change, undo), passes in cases:
            with self.subTest(name=name, target=target, change=change):
                self.service.books.clear()
                # The sleep outlasts a tick of the disk's clock.
                (self.folder / "meddle").write_text(f"{change}; sleep 0.1; {undo}".format(f"book/{target}"))
                process = self.start_in_shell(
                    "rm -rf book; mkdir book; echo teh > kept; echo the > other; touch -r kept other; "
                    "cp -p kept book/text; ln book/text book/twin; ln -s text book/link; "
                    f"deliver --check 'sh -e meddle' book/{name}"
                )
                report = self.finish(process, code=0 if passes else 1, published=int(passes))
                self.assertEqual("it changed while it was being checked" in report, not passes)

    def test_a_paused_terminal_fails_no_chapter(self):
        screen, terminal = self.paused_terminal()
        process = self.start(["true", "sleep 0.5; echo fine"], "--check-timeout", "3s", stderr=terminal)
        time.sleep(4)
        termios.tcflow(terminal, termios.TCOON)
        self.finish(process, code=0, published=2)

        progress = b""
        while progress.count(b"\n") < 2 and select.select([screen], [], [], 10)[0]:
            progress += os.read(screen, 1000)

        self.assertEqual(progress, b"chapter 1 of 2 is published\r\nchapter 2 of 2 is published\r\n")

    def test_a_paused_terminal_holds_up_no_upload_and_no_interrupt(self):
        self.service.loses_replies_to = [1]
        process = self.start(["true", "true", HANGS], stderr=self.paused_terminal()[1])
        deadline = time.monotonic() + 20
        while not (self.service.uploads == [1, 1, 2] and (self.folder / "pid").exists()):
            self.assertLess(time.monotonic(), deadline)
            time.sleep(0.05)

        process.send_signal(signal.SIGINT)
        report = self.finish(process, code=-signal.SIGINT, published=2)
        self.assertIn("2. 2.md: published\n3. 3.md: unfinished\n", report)
        self.assert_checker_is_gone()

    def test_progress_after_an_interrupt_is_still_written(self):
        self.service.upload_seconds = 2
        process = self.start(["true", "true"])
        while process.poll() is None and not self.service.uploads:
            time.sleep(0.05)

        process.send_signal(signal.SIGINT)
        self.assertEqual(process.communicate(timeout=50)[1], "chapter 1 of 2 is published\n")

    def test_a_second_run_counts_what_the_first_published(self):
        self.finish(self.start(["# One", "# Two"]), code=0, published=2)
        report = self.finish(self.start(["# One!", "# Two", "# Three"]), code=1, published=2)
        self.assertIn("2. 2.md: canceled (an earlier run published this number)\n", report)
        self.assertIn("3. 3.md: canceled\n\nPublished 2 of 3 chapters.\n", report)

    def test_a_service_that_only_takes_uploads_still_gets_them(self):
        self.service.tells = False
        report = self.finish(self.start(["true", "false"]), code=1, published=1)
        self.assertIn("Published at least 1 of 2 chapters.\n", report)

    def test_a_correction_whose_reply_is_lost_keeps_its_condition(self):
        self.service.books["tale"] = [b"# One", b"# Two"]
        self.service.loses_replies_to = [2]
        process = self.start(["# One", "# Two!", "# Three"], "--revise", "2")
        report, log = process.communicate(timeout=50)
        self.assertEqual((process.returncode, self.service.books["tale"]), (0, [b"# One", b"# Two!", b"# Three"]))
        self.assertIn("2. 2.md: revised\n3. 3.md: published\n", report)
        self.assertNotIn("--revise", log)

        tag = '"' + fake_service.hash_of(b"# Two") + '"'
        self.assertEqual((self.service.uploads, self.service.conditions), ([2, 2, 3], [tag, tag, None]))

    def test_a_correction_does_not_replace_a_text_that_was_not_listed(self):
        self.service.books["tale"] = [b"# Un"]
        self.service.fixed_listing = {"chapters": 1, "sha256": [fake_service.hash_of(b"# One")]}
        report = self.finish(self.start(["# One!"], "--revise", "1"), code=1, published=1)
        self.assertIn("1. 1.md: FAILED: the upload failed after 1 attempt: the service answered 412 ", report)
        self.assertEqual(self.service.books["tale"], [b"# Un"])

    def test_without_hashes_it_says_that_revise_cannot_be_used(self):
        live = [b"# One", b"# Two", b"# Three"]
        self.service.books["tale"] = list(live)
        spoiled = [{}, {"sha256": list(map(fake_service.hash_of, live[:2]))}, {"sha256": 7}, None]
        for hashes, options in itertools.product(spoiled, [[], ["--revise", "2"]]):
            with self.subTest(hashes=hashes, options=options):
                self.service.tells = hashes is not None
                self.service.fixed_listing = {"chapters": 3, **(hashes or {})}
                process = self.start(["# One", "# Two!", "# Three", "# Four"], *options)
                log = process.communicate(timeout=50)[1]
                self.assertEqual((process.returncode, self.service.books["tale"]), (1, live))
                self.assertEqual(log.count("--revise can't be used"), 1 if options else 0)

    def test_the_count_has_no_separators(self):
        chapters = ["false" if number == 1100 else "true" for number in range(1, 1201)]
        report = self.finish(self.start(chapters), code=1, published=1099)
        self.assertIn("\nPublished 1099 of 1200 chapters.\n", report)

        self.service.tells = False
        report = self.finish(self.start(chapters), code=1, published=1099)
        self.assertIn("\nPublished at least 1099 of 1200 chapters.\n", report)

    def test_a_long_book_arrives_intact(self):
        chapters = [b"", os.urandom(50 << 20)] + [f"chapter {n}".encode() for n in range(1998)]
        process = self.start(chapters, "--jobs", "16", "--buffer", "32", check="true")
        self.finish(process, code=0, published=2000)
        self.assertTrue(self.service.books["tale"] == chapters)
        self.assertEqual(self.service.uploads, list(range(1, 2001)))

        report = self.finish(self.start(chapters, "--recheck", check="false"), code=1, published=2000)
        self.assertEqual(report.count(" (an earlier run published this number)\n"), 2000)
        self.assertIn("Published 2000 of 2000 chapters.\n", report)

    def test_only_the_new_chapter_of_a_long_live_book_is_checked_and_uploaded(self):
        chapters = [f"echo {number} >> checked".encode() for number in range(1, 20_002)]
        self.service.books["tale"] = chapters[:-1]
        report = self.finish(self.start(chapters), code=0, published=20_001)
        self.assertEqual((self.folder / "checked").read_text(), "20001\n")
        self.assertEqual(self.service.uploads, [20_001])
        self.assertEqual(report.count(": already published\n"), 20_000)
        self.assertTrue(report.endswith("20001.md: published\n\nPublished 20001 of 20001 chapters.\n"))

    def test_one_run_inserts_a_chapter_at_the_start_of_a_long_book(self):
        chapters = [f"# {number}".encode() for number in range(2001)]
        self.service.books["tale"] = chapters[1:]
        report = self.finish(self.start(chapters, "--revise", "1-2000"), code=0, published=2001)
        self.assertTrue(self.service.books["tale"] == chapters)
        self.assertTrue(report.endswith("\nRevised 2000 chapters.\n"))

    def test_a_long_book_in_the_order_of_the_shell_is_numbered_by_its_names(self):
        chapters = [f"# {number}".encode() for number in range(1, 20_013)]
        for index, text in enumerate(chapters):
            (self.folder / f"ch{index + 1}.md").write_bytes(text)

        self.service.books["tale"] = chapters[:9_995]
        command = "deliver --check 'grep -q ^#' --numbered"
        log = self.start_in_shell(f"{command} ch1000?.md ch999?.md").communicate(timeout=50)[1]
        self.assertEqual(self.service.uploads, list(range(9_996, 10_010)))
        self.assertEqual(log.splitlines(), [f"chapter {n} of 10009 is published" for n in range(9_990, 10_010)])

        self.service.books["tale"] += chapters[10_009:20_000]
        report = self.finish(self.start_in_shell(f"{command} ch*.md"), code=0, published=20_012)
        self.assertTrue(self.service.books["tale"] == chapters)
        self.assertTrue(report.endswith("20012. ch20012.md: published\n\nPublished 20012 of 20012 chapters.\n"))


unittest.main()
