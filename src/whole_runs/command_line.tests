// Mistakes in the command line, and the words that a checker is given.
import exec { Script }
import shlex
import server/scenarios { Peers, run_command, write_file }
import ./harness {
  Book, checked_files, expect_nothing_done, five_chapters, spell_command, with_book,
}
import ./press { Press }

with scenarios
with Peers = Press {}

test "a mistake in the command line stops it before anything is checked" {
  with_book(five_chapters, () => {
    run = run_command(
      each(
        "--book tale --check spell",
        "--book tale 1.md",
        "--book .. --check spell 1.md",
        "{spell_command} ./2.md",
        "{spell_command} missing.md ./2.md",
        "{spell_command} --check \"spell 'en\"",
        "{spell_command} --jobs 0",
        "{spell_command} --buffer=-1",
        "{spell_command} --attempts 0",
        "{spell_command} --check-timeout 0s",
        "PUBLISH_URL=nowhere {spell_command}",
        "PUBLISH_TOKEN= {spell_command}",
      )
    )
    expect_nothing_done(run)
  })
}

test "of two mistakes, just one is reported" {
  with_book(five_chapters, () => {
    (arguments, message): (Str, Str) = each(
      (`--check 'sh -c cat<$1' 1.md`, "or a line break outside quotes"),
      (`--check 'test -s' --check "'' -q" --check 'true; false' 1.md`, "or an open quote"),
      (`--check 'true; false' 1.md gone.md ./gone.md`, "./gone.md are the same file"),
    )
    run = run_command("--book tale {arguments}")
    expect_nothing_done(run)
    expect run.stderr.contains(message) and run.stderr.lines().size == 1
  })
}

test "the last --book wins" {
  with_book(Book { files: ["# A"] }, () => {
    Peers.book = "other"
    run = run_command("--book tale --book other --check 'grep -q ^#' 1.md")
    expect run.exit_code == 0 and Peers.questions == 1 and Peers.chapters == ["# A"]
  })
}

test "a check that's written as two commands is refused before anything is done" {
  with_book(five_chapters, () => {
    for program in ["spell", "grep", "true", "cat", "wc"] { Exec.register(program, Script {}) }
    check = each(
      "grep -q . && grep -q ^#",
      "true; false",
      "cat | wc",
      "true &",
      "wc -w >count",
      "wc <",
      "grep -qE One|Two",
      "true\nfalse",
      "grep -q . # it isn't empty\ngrep -q ^# # it's got a heading",
      "grep -q . # not empty \\\ngrep -q ^#",
      `grep -q "\." && grep -q '^#'`,
    )
    run = run_command(
      "--book tale {each("", "--check spell")} --check {shlex.quote(check)} 1.md 2.md"
    )
    expect_nothing_done(run)
    expect run.stderr.contains(check.replace("\n", `\x0a`))
    expect run.stderr.ends_with("Give each program its own --check, or quote the character.\n")
  })
}

test "a shell that would take the path as $0 is refused, and the working form is shown" {
  with_book(five_chapters, () => {
    for program in ["sh", "bash"] { Exec.register(program, Script {}) }
    check = each(`sh -c '! grep -q teh "$1"'`, `bash -o pipefail -ec '! cat "$@" | grep -q teh'`)
    run = run_command("--book tale --check {shlex.quote(check)} 1.md")
    expect_nothing_done(run)
    expect run.stderr.contains("would take the path as $0") and run.stderr.contains("{check} sh")
  })
}

test "a shell that names its $0, or reads it, is given the chapter" {
  with_book(five_chapters, () => {
    Exec.register("sh", Script { code: 1 })
    check = each(`sh -c '! grep -q teh "$1"' sh`, `sh -c '! grep -q teh "$0"'`)
    expect run_command("--book tale --check {shlex.quote(check)} 1.md").exit_code == 1
    expect checked_files() == ["1.md"] and Peers.uploads == 0
  })
}

test "an operator that's quoted or escaped is passed to the checker" {
  with_book(five_chapters, () => {
    Exec.register("grep", Script {})
    check = each(`grep -qE 'One|Two'`, `grep -qE "One|Two"`, `grep -qE One\|Two`)
    run = run_command("--book tale --check {shlex.quote(check)} 1.md 2.md")
    expect run.exit_code == 0 and Peers.chapters == ["one", "two"]
    expect Exec.calls[0] == ["grep", "-qE", "One|Two", "1.md"]
  })
}

test "a # with no line break after it is passed to the checker" {
  with_book(five_chapters, () => {
    Exec.register("grep", Script { code: 1 })
    expect run_command("--book tale --check 'grep -q #' 1.md").exit_code == 1
    expect Exec.calls == [["grep", "-q", "#", "1.md"]] and Peers.uploads == 0
  })
}

test "a checker never gets a name that could be an option or an assignment" {
  with_book(five_chapters, () => {
    Exec.register("spell", Script {})
    file = "{each("", "part/", "v=2/")}{each("", "-", ".")}{each("a.md", "a=b.md", "=", "a=")}"
    write_file(file, "text")
    start = each("", "./", "/here/", "../here/")
    name = "{start}{file}"
    run = run_command("--book tale --check spell -- {name}")
    expect run.stdout.starts_with("1. {name}: published\n")

    is_unclear = name.starts_with("-") or (name.has('=') and start is "" | "../here/")
    expect checked_files() == [if is_unclear { "./{name}" } else { name }]
  })
}
