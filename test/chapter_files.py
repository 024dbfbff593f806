#!/usr/bin/env python3
"""Special files, and files that are moved, linked or edited during a run."""
import itertools
import os
import sys
import unittest

sys.dont_write_bytecode = True
from harness import DeliveryTest


class ChapterFiles(DeliveryTest):
    def test_a_named_pipe_fails_in_its_turn(self):
        os.mkfifo(self.folder / "pipe.md")
        report = self.finish(self.start(["true"], "pipe.md"), code=1, published=0)
        self.assertIn("1. pipe.md: FAILED: it can't be read: it's a pipe, a socket or a device", report)

    def test_a_file_that_arrives_late_is_not_published_under_two_names(self):
        # Chapter 1's checker saves 2.md.
        (self.folder / "1.md").write_text("echo true > 2.md")
        command = "deliver --check sh -j 1 1.md 2.md $PWD/2.md"
        report = self.finish(self.start_in_shell(command), code=1, published=1)
        self.assertIn("2. 2.md: FAILED: it can't be read: no such file or folder\n", report)
        self.assertIn("/2.md: canceled\n\nPublished 1 of 3 chapters.\n", report)

        self.finish(self.start_in_shell(command), code=2, published=1)
        self.assertEqual(self.service.uploads, [1])

    def test_a_chapter_that_is_saved_again_before_its_turn_is_published(self):
        # Chapter 2's checker saves 1.md and then 3.md by a rename, so 3.md can get 1.md's old inode.
        saves = "for name in 1.md 3.md; do echo true > new; mv new $name; done"
        self.finish(self.start(["true\n", f"sleep 0.1; {saves}", "false"], "-j", "1"), code=0, published=3)

    def test_a_file_that_is_moved_to_a_later_name_is_not_published_again(self):
        report = self.finish(self.start(["true", "mv 1.md 3.md", "true"], "-j", "1"), code=1, published=2)
        self.assertIn("3. 3.md: FAILED: it's the same file as chapter 1\n", report)

    def test_standard_input_is_not_published_unchecked(self):
        (self.folder / "spell").write_text('! grep teh "$1"')
        process = self.start_in_shell("echo teh > 1.md; deliver --check 'sh spell' /dev/stdin < 1.md")
        report = self.finish(process, code=1, published=0)
        self.assertIn("1. /dev/stdin: FAILED: it's this command's own input or output\n", report)

    def test_by_any_name_a_published_text_is_the_one_that_its_checkers_read(self):
        # This checker passes whatever it finds, even nothing, as `! grep` does.
        (self.folder / "look").write_text('test -f "$1" && cat "$1" >> seen; true')
        names = [("1.md", ""), ("$PWD/1.md", ""), ("/dev/stdin", "< 1.md"), ("/dev/stdout", ">> 1.md")]
        for folder, number in itertools.product(["/dev/fd", "/proc/self/fd"], [0, 1, 2, 3, 9]):
            names.append((f"{folder}/{number}", f"{number}<> 1.md"))

        for (name, redirection), links in itertools.product(names, range(3)):
            with self.subTest(name=name, links=links):
                self.service.books.clear()
                process = self.start_in_shell(
                    f"echo text > 1.md; : > seen; ln -sf {name} link; ln -sf link far; "
                    f"deliver --check 'sh look' --check 'sh look' {[name, 'link', 'far'][links]} {redirection}"
                )
                process.communicate(timeout=50)
                published = self.service.books.get("tale", [])
                if published or not redirection:
                    self.assertEqual(published, [b"text\n"])
                    self.assertEqual((self.folder / "seen").read_text(), "text\n" * 2)

    def test_a_draft_that_is_put_back_with_its_time_is_not_published_unchecked(self):
        # The editor tries a correction while the checker runs, and then goes back to the draft.
        (self.folder / "spell").write_text(
            'cp -p "$1" kept; echo the > "$1"; sleep 0.1; ! grep teh "$1"; code=$?; cp -p kept "$1"; exit $code'
        )
        report = self.finish(self.start(["teh"], check="sh spell"), code=1, published=0)
        self.assertIn("1. 1.md: FAILED: it changed while it was being checked\n", report)

    def test_a_chapter_fails_just_if_another_text_stood_in_for_it(self):
        # The chapter's name is `book/link` or `book/text`, and `book/twin` is a hard link to the text.
        swaps = [
            ("echo the > {0}", "echo teh > {0}; touch -r kept {0}"),
            ("cp -p other {0}", "cp -p kept {0}"),
            ("mv {0} away; cp -p other {0}", "mv away {0}"),
            ("mv {0} away; ln -s ../other {0}", "mv away {0}"),
        ]
        routes = [("text", "text"), ("link", "text"), ("link", "link")]
        cases = [(name, target, swap, False) for name, target in routes for swap in swaps]
        cases += [(name, "twin", swap, False) for name in ["text", "link"] for swap in swaps[:2]]
        # Reading it, or working beside it, is no change.
        cases += [(name, name, ("cat {0} > book/notes", "rm book/notes"), True) for name in ["text", "link"]]

        for name, target, (change, undo), passes in cases:
            with self.subTest(name=name, target=target, change=change):
                self.service.books.clear()
                # The sleep outlasts a tick of the disk's clock.
                (self.folder / "meddle").write_text(f"{change}; sleep 0.1; {undo}".format(f"book/{target}"))
                process = self.start_in_shell(
                    "rm -rf book; mkdir book; echo teh > kept; echo the > other; touch -r kept other; "
                    "cp -p kept book/text; ln book/text book/twin; ln -s text book/link; "
                    f"deliver --check 'sh -e meddle' book/{name}"
                )
                report = self.finish(process, code=0 if passes else 1, published=int(passes))
                self.assertEqual("it changed while it was being checked" in report, not passes)


unittest.main()
