// A magazine, and what each branch has of it.
import ./days { Days }
import ./names { Code, Line }
import ./patterns { Schedule }

pub const default_grace_days = 14

pub data Title {
  name: Line,
  publisher: Code,
  grace_days: Days = default_grace_days,
  schedule: Schedule = Schedule {},
}
