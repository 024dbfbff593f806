import io
import system
import ./draft { Draft }

pub fn blank_draft() -> Draft {
  modified = system.FileTime.from_seconds(0)
  source = io.Stat { kind: :file, size: 0, modified, device: 0, inode: 0 }
  Draft { text: [], source, action: :add }
}
