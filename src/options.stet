// The command line. The comments beside its fields and cases are the text of --help.
import cli
import ./library { Days }
import ./names { Code, Contact, Line }

// Predicts magazine issues, checks them in and claims the ones that never came.
pub data Options {
  file: cli.File?,  // the library's data (default: serials.dat)
  command: Command,
}

pub type Command =
  | init(ContactOptions)                     // start the data, with the sender of claim letters
  | branch(code: Code, ContactOptions)       // add or change a branch
  | publisher(code: Code, PublisherOptions)  // add or change a publisher
  | list                                     // show what has been set up

pub type Address = List<Line> where it.size > 0, "is needed"

pub data ContactOptions {
  name: Line,
  address: Address,  // once for each line
}

pub data PublisherOptions {
  name: Line,
  address: Address,  // once for each line
  claim_days: Days,  // how long after an issue's date it may be claimed
}

pub Options is cli.Cli { command as "COMMAND" }

pub fn ContactOptions.contact(self) -> Contact { Contact { name: @name, address: @address } }
