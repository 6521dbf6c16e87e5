// All that the command remembers.
import bytes { Bytes }
import ./claiming { Terms }
import ./days { Day, Days }
import ./names { Code, Contact }
import ./titles { Title }

pub data Publisher {
  contact: Contact,
  claim_days: Days,  // from an issue's date to the last day on which it may be claimed
}

// A claim letter, exactly as it was first printed.
pub data Letter { number: Int, written: Day, publisher: Code, copies: Size, text: Text }

pub data Library {
  contact: Contact,
  branches: Map<Code, Contact> = Map(),
  publishers: Map<Code, Publisher> = Map(),
  titles: Map<Code, Title> = Map(),
  letters: List<Letter> = [],
}

pub Library is Bytes { is_saved = true }

// What's saved reads back the same.
claim every saved: Library { bytes.try_decode<Library>(bytes.encode(saved)) == saved }

// Why a command can't be done, in words for the person who typed it.
pub data Refusal { message: Text }

pub fn Library.title(self, code: Str) -> edit Title fails Refusal {
  @titles.get(code) else fail Refusal { message: "there's no title {code}" }
}

pub fn Library.branch(self, code: Str) -> read Contact fails Refusal {
  @branches.get(code) else fail Refusal { message: "there's no branch {code}" }
}

pub fn Library.publisher_of(self, title: Title) -> read Publisher {
  @publishers.get(title.publisher) else panic("a title's publisher is never removed")
}

pub fn Library.terms(self, title: Title) -> Terms {
  // A title goes by its own grace, and its own publisher's deadline.
  claim result.grace_days == title.grace_days
  claim @publishers.get(title.publisher) is some(own) and result.claim_days == own.claim_days

  Terms { grace_days: title.grace_days, claim_days: @publisher_of(title).claim_days }
}
