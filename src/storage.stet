// The library is one file, which each change replaces whole while other changes wait.
import bytes
import crc
import io
import ./library { Library, Refusal }

pub type Unreadable = not_started | damaged

pub fn create(path: Path, fresh: Library) {
  io.update(path, saved => {
    contents = encode(fresh)
    if saved is some(existing) and existing != contents {
      fail Refusal { message: "the file already exists" }
    }

    contents
  })
}

pub fn load(path: Path) -> Library {
  decode(io.read(path) catch io.Error { reason: :missing, .. } { fail Unreadable.not_started })
}

// Saves what `action` does to the library, unless it fails, and then returns its report.
pub fn change(path: Path, action: pure fn(edit Library) -> Text fails Refusal) -> Text {
  var report = ""
  io.update(path, saved => {
    var changed = decode(saved else fail Unreadable.not_started)
    report = action(edit changed)
    encode(changed)
  })

  report
}

// The file begins with a checksum, since one damaged byte could otherwise pass for another issue or
// date, and be claimed.
fn encode(current: Library) -> List<u8> {
  body = bytes.encode(current)
  var contents = List<u8>()
  contents.put_be32(crc.crc32(0, body))
  contents + body
}

fn decode(saved: [u8]) -> Library {
  checksum = saved.be32(0) else fail Unreadable.damaged
  body = saved[4..]
  if crc.crc32(0, body) != checksum { fail Unreadable.damaged }
  bytes.try_decode<Library>(body) else fail Unreadable.damaged
}
