// All that the command remembers.
import bytes { Bytes }
import ./names { Code, Contact }

// A length of time that staff set, of up to ten years.
pub type Days = Int where 0 <= it <= 3650

pub data Publisher {
  contact: Contact,
  claim_days: Days,  // from an issue's date to the last day on which it may be claimed
}

pub data Library {
  contact: Contact,
  branches: Map<Code, Contact> = Map(),
  publishers: Map<Code, Publisher> = Map(),
}

pub Library is Bytes { is_saved = true }

// Why a command can't be done, in words for the person who typed it.
pub data Refusal { message: Text }
