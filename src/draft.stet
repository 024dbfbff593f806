import io

// A chapter as it passed its checks.
pub data Draft {
  text: List<u8>,
  // The file that it was read from. The inode alone wouldn't do, since a file that's saved by a
  // rename leaves its inode to the next new one.
  source: io.Stat,
}
