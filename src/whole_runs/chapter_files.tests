// Files that are listed twice, are missing, or change during a run.
import exec { Script }
import file_details
import io
import system
import server/scenarios { Peers, remove_file, run_command, start_command, wait, write_file }
import ./harness { Position, five_chapters, script_spell, spell_command, texts, with_book }
import ./press { Press, set_uploads }

with scenarios
with Peers = Press {}

test "a list is refused just if it has a file twice, whether or not that's there yet" (
  entries: [(Position, Bool); 4],
  is_missing: [Bool; 5],
) {
  with_book(five_chapters, () => {
    Exec.register("spell", Script {})
    for index in 0..5 {
      if is_missing[index] { remove_file("{index + 1}.md") }
    }

    names = entries.map(((index, has_dot)) => "{if has_dot { "./" } else { "" }}{index + 1}.md")
    has_repeat = Set.of(entries.map(entry => entry.0)).size < entries.size
    expect (run_command("--book tale --check spell {names.join(" ")}").exit_code == 2) == has_repeat
  })
}

test "a file that's listed twice isn't published twice if it arrives late" {
  with_book(five_chapters, () => {
    script_spell([(10, 0), (0, 0)])
    remove_file("2.md")
    process = start_command("--book tale --check spell --buffer 0 1.md 2.md 2.md")
    wait(5s)
    write_file("2.md", "two")

    expect process.wait_for_exit(1m) == 2 and Peers.chapters == []
  })
}

type Route = relative | absolute | through_link

fn Route.name(self, index: Int) -> Text {
  match self {
    :relative => "{index + 1}.md"
    :absolute => "/here/{index + 1}.md"
    :through_link => "link-{index + 1}.md"
  }
}

test "by any name, a file that appears after the run began fails in its turn" (
  entries: [(Position, Route); 3],
  is_late: [Bool; 5],
) {
  with_book(five_chapters, () => {
    Exec.register("spell", Script { steps: [:sleep(10s)] })
    for index in 0..5 {
      file_details.make_symlink(system.any_path("{index + 1}.md"), at: "./link-{index + 1}.md")
      if is_late[index] { remove_file("{index + 1}.md") }
    }

    write_file("preface.md", "preface")
    names = entries.map(((index, route)) => route.name(index))
    process = start_command("--book tale --check spell --jobs 1 preface.md {names.join(" ")}")
    wait(5s)
    for index, text in texts {
      if is_late[index] { write_file("{index + 1}.md", text) }
    }

    code = process.wait_for_exit(1m)
    expect Set.of(Peers.chapters).size == Peers.chapters.size

    found = entries.map(entry => entry.0).filter(index => not is_late[index])
    if Set.of(found).size < found.size or Set.of(names).size < names.size {
      expect code == 2 and Peers.chapters == []
    } else if entries.find_where(entry => is_late[entry.0]) is some(late) {
      expect code == 1 and Peers.chapters == ["preface"] + found[..late].map(index => texts[index])
      expect process.stdout()
        .contains("{late + 2}. {names[late]}: FAILED: it can't be read: no such file or folder\n")
    } else {
      expect code == 0 and Peers.chapters == ["preface"] + found.map(index => texts[index])
    }
  })
}

type Arrival = moved | hard_linked | linked | copied

test "a file that comes to have a later chapter's name too isn't published again, but a copy is" {
  with_book(five_chapters, () => {
    // Chapter 1 has been checked by the time of the change, and may be published or on its way.
    script_spell([(1, 0), (10, 0), (1, 0), (1, 0), (1, 0)])
    set_uploads(:slow(each(0s, 20s)))
    process = start_command("{spell_command} --jobs 1")
    wait(5s)
    remove_file("3.md")
    arrival = each(Arrival.all)
    match arrival {
      :moved => io.rename("1.md", "3.md")
      :hard_linked => file_details.make_hard_link("1.md", at: "3.md")
      :linked => file_details.make_symlink("1.md", at: "3.md")
      :copied => write_file("3.md", "one")
    }

    code = process.wait_for_exit(2m)
    if arrival is :copied {
      expect code == 0 and Peers.chapters == ["one", "two", "one", "four", "five"]
    } else {
      expect code == 1 and Peers.chapters == ["one", "two"]
      expect process.stdout().contains("3. 3.md: FAILED: it's the same file as chapter 1\n")
    }
  })
}

test "a second run carries on from a chapter that was missing" {
  with_book(five_chapters, () => {
    Exec.register("spell", Script {})
    remove_file("3.md")
    expect run_command(spell_command).exit_code == 1 and Peers.chapters == ["one", "two"]

    write_file("3.md", "three")
    run = run_command(spell_command)
    expect run.exit_code == 0 and Peers.chapters == texts
    expect run.stdout.contains("2. 2.md: already published\n3. 3.md: published\n")
  })
}

test "a chapter that's edited while it waits is published as it was checked" {
  with_book(five_chapters, () => {
    script_spell([(50, 0), (1, 0), (1, 0), (1, 0), (1, 0)])
    process = start_command(spell_command)
    wait(20s)
    write_file("2.md", "tow")
    expect process.wait_for_exit(1m) == 0 and Peers.chapters == texts
  })
}
