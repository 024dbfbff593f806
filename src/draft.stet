import io

// What's done with a chapter when it's due.
pub type Action =
  | add                  // Upload it. That replaces nothing, even if the service has its number.
  | skip                 // The service has this very text under its number.
  | replace(hash: Text)  // It's a correction of the text that the service listed with this hash.

// A chapter as it was read. It passed its checks, unless it's to be skipped.
pub data Draft {
  text: List<u8>,
  // The file that it was read from. The inode alone wouldn't do, since a file that's saved by a
  // rename leaves its inode to the next new one.
  source: io.Stat,
  action: Action,
}

// What this run did to a chapter that the service is known to have.
pub type Effect = added | already_there | revised
