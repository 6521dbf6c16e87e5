// The library is one file, which each change replaces whole while other changes wait.
import bytes
import io
import ./library { Library, Refusal }

pub type Unreadable = not_started | damaged

pub fn create(path: Path, fresh: Library) {
  io.update(path, saved => {
    contents = bytes.encode(fresh)
    if saved is some(existing) and existing != contents {
      fail Refusal { message: "the file already exists" }
    }

    contents
  })
}

pub fn load(path: Path) -> Library {
  decode(io.read(path) catch io.Error { reason: :missing, .. } { fail Unreadable.not_started })
}

// Saves what `action` does to the library, unless it fails, and then returns its report.
pub fn change(path: Path, action: pure fn(edit Library) -> Text fails Refusal) -> Text {
  var report = ""
  io.update(path, saved => {
    var changed = decode(saved else fail Unreadable.not_started)
    report = action(edit changed)
    bytes.encode(changed)
  })

  report
}

fn decode(saved: [u8]) -> Library {
  bytes.try_decode<Library>(saved) else fail Unreadable.damaged
}
