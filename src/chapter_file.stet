// Looks up and reads a chapter's file, with what's needed to notice that it has changed.
import file_details
import io
import system
import ./failure { Failure }

// What a chapter's name led to when the run began.
pub type Lookup = found(io.Stat) | not_found(system.FsError)

pub fn Lookup.of(file: Path) -> Lookup {
  claim (result is :found(_)) == io.stat(file) returned some(_)

  stat = io.stat(file) catch e { return :not_found(e.reason) }
  if stat is some(found) { :found(found) } else { :not_found(:missing) }
}

// Reads a chapter, before any checker runs on it.
pub fn read_chapter(file: Path, at_start: Lookup) -> Snapshot {
  claim if succeeds {
    Snapshot.of(file) returned result and is_own_stream(file) returned false
  }

  // It fails just if the file wasn't found at the start, can't be read or is one of our own
  // streams.
  claim fails
    == (at_start is :not_found(_) or Snapshot.of failed _ or is_own_stream(file) returned true)
  claim before Snapshot.of(source) { source == file }
  claim if fails Failure(failure) { not failure.may_be_published }

  // It may be there by now, but it was never compared with the other chapters' files.
  if at_start is :not_found(reason) { fail unreadable(reason) }

  snapshot = Snapshot.of(file)
  if is_own_stream(file) {
    fail Failure { reason: "it's this command's own input or output" }
  }

  snapshot
}

// A checker has streams of its own, so to it a name such as /dev/stdin would be another file.
fn is_own_stream(file: Path) -> Bool {
  streams: [Path] = ["/dev/stdin", "/dev/stdout", "/dev/stderr"]

  // A chapter can't have been read through a stream that can't be looked up.
  streams.any(stream => io.is_same_file(file, stream) catch _ { false })
}

// The times show an edit that was undone, and the text shows one that moved none of them.
pub type Snapshot {
  pub readonly stat: io.Stat,
  // When the file last changed in any way, and when its name did, if that's a link. Unlike the
  // modification time, these can't be put back.
  file_changed: system.FileTime,
  link_changed: system.FileTime,
  pub readonly text: List<u8>,
}

pub fn Snapshot.of(file: Path) -> Snapshot {
  claim if succeeds {
    io.stat(file) returned some(result.stat) and io.read(file) returned result.text
  }

  claim if succeeds {
    change_time(file, true) returned result.file_changed
      and change_time(file, false) returned result.link_changed
  }

  claim fails
    == (io.read failed _
      or change_time failed _
      or not (last io.stat returned some(found) and found.kind is :file))

  {
    stat = io.stat(file) else fail io.error(file, :missing)
    if stat.kind is not :file {
      fail io.error(file, if stat.kind is :folder { :is_folder } else { :not_file })
    }

    Snapshot {
      stat,
      file_changed: change_time(file, follow_link: true),
      link_changed: change_time(file, follow_link: false),
      text: io.read(file),
    }
  } catch e {
    fail unreadable(e.reason)
  }
}

fn unreadable(reason: system.FsError) -> Failure {
  Failure { reason: "it can't be read: {reason}" }
}

fn change_time(file: Path, follow_link: Bool) -> system.FileTime {
  claim if succeeds {
    last file_details.metadata(file, follow_link) returned some(found) and found.changed == result
  }

  claim succeeds == file_details.metadata returned some(_)

  metadata = file_details.metadata(file, follow_link) else fail io.error(file, :missing)
  metadata.changed
}
