// The command line. The comments beside its fields and cases are the text of --help.
import cli
import ./days { Day, Days, Months, TypedDate }
import ./names { Code, Contact, Line }
import ./numbering { Label }
import ./patterns { Frequency, Pattern, VolumeSize, Volumes }
import ./subscriptions { Arrival, Period, Reply }

// Predicts magazine issues, checks them in and claims the ones that never came.
pub data Options {
  file: cli.File?,    // the library's data (default: serials.dat)
  today: TypedDate?,  // act as if this were the date
  command: Command,
}

pub type Command =
  | init(ContactOptions)  // start the data, with the sender of claim letters
  | branch(code: Code, ContactOptions)  // add or change a branch
  | publisher(code: Code, PublisherOptions)  // add or change a publisher
  | title(code: Code, TitleOptions)  // add or change a magazine
  | pattern(title: Code, PatternOptions)  // set a title's numbering, from one issue on
  | subscribe(title: Code, branches: Branches, PeriodOptions)  // record or renew a paid period
  | unsubscribe(title: Code, branches: Branches, PeriodOptions)  // take a paid period away
  | receive(title: Code, issue: Label, branches: Branches, ReceiveOptions)  // check an issue in
  | receive_file(file: cli.File)  // check in a CSV with the columns title,issue,branch,date
  | unreceive(title: Code, issue: Label, branches: Branches)  // take a check-in back
  | next(title: Code?, NextOptions)  // predict the next issues
  | missing(title: Code?, MissingOptions)  // show what hasn't come, and why
  | write_claims(ClaimOptions)  // write letters for the claims that are due, and record them
  | letters(number: Int?)  // list the letters, or print one again
  | reply(title: Code, issue: Label, ReplyOptions)  // record a publisher's answer to a claim
  | cease(title: Code, CeaseOptions)  // record a title's last issue
  | owed(title: Code?, HoldingsOptions)  // state what was paid for and will never come
  | holdings(title: Code?, HoldingsOptions)  // state which issues each branch holds
  | expand(statement: Text)  // list the numbers in a holdings statement
  | review(title: Code?)  // propose new patterns where predictions keep failing
  | list  // show what has been set up

pub type Address = List<Line> where it.size > 0, "is needed"
pub type Branches = List<Code> where it.size > 0

pub data ContactOptions {
  name: Line,
  address: Address,  // once for each line
}

pub data PublisherOptions {
  name: Line,
  address: Address,  // once for each line
  claim_days: Days,  // how long after an issue's date it may be claimed
}

pub data TitleOptions {
  name: Line,
  publisher: Code,
  grace_days: Days?,  // how long to wait for an issue (14 for a new title)
}

pub data PatternOptions {
  first: Label,      // the first issue that follows this pattern
  dated: TypedDate,  // that issue's date
  frequency: Frequency,
  per_volume: VolumeSize?,  // a new volume begins after this many numbers
  new_volume: Months?,      // a new volume begins in these months
  continuous: Bool,         // numbers don't restart in a new volume
  skip: Months?,            // months that have no issue, such as jul,aug
  double: Months?,          // months whose issue covers two numbers
  omit: Months?,            // months that have no issue, but use up their numbers
} where per_volume is none or new_volume is none, "give --per-volume or --new-volume, but not both"

pub data PeriodOptions {
  from: TypedDate,  // the earliest issue date that it covers
  to: TypedDate,    // the latest
} where from <= to, "--from is after --to"

pub data ReceiveOptions {
  on: TypedDate?,  // the day it arrived (default: today)
  undated: Bool,   // it was already on the shelf
} where on is none or not undated, "give --on or --undated, but not both"

pub data NextOptions {
  count: Size = 3,  // how many of each title, within the next two years
}

pub data MissingOptions {
  branch: Code?,
  all: Bool,  // include those whose deadline has passed
}

pub data ClaimOptions {
  dry_run: Bool,  // show the letters, and record nothing
}

pub data ReplyOptions {
  branches: List<Code>,  // (default: all that subscribe)
  promised: TypedDate?,  // it's delayed, or a replacement is coming by this date
  unavailable: Bool,     // it exists, but can't be supplied
  not_published: Bool,   // it doesn't exist, for any branch
  withdraw: Bool,        // remove the replies
}
  where [promised is not none, unavailable, not_published, withdraw].count(given => given) == 1,
    "give one of --promised, --unavailable, --not-published and --withdraw",
    branches.is_empty() or not not_published, "--not-published takes no branches"

pub type Answer = about_copies(Reply) | not_published | withdrawn

pub data CeaseOptions {
  issue: Label?,   // the last one, which may be still to come
  withdraw: Bool,  // the title goes on after all
} where (issue is none) == withdraw, "give the last issue or --withdraw, but not both"

pub data HoldingsOptions { branch: Code? }

pub Command is cli.Cli { receive_file as "import", write_claims as "claim" }
pub Options is cli.Cli { today as "--today DATE", command as "COMMAND" }
pub ReceiveOptions is cli.Cli { on as "--on DATE" }
pub ReplyOptions is cli.Cli { branches as "BRANCHES", promised as "--promised DATE" }
pub CeaseOptions is cli.Cli { issue as "ISSUE" }
pub PeriodOptions is cli.Cli { from as "--from DATE", to as "--to DATE" }

pub PatternOptions is cli.Cli {
  first as "--first ISSUE"
  dated as "--dated DATE"
  frequency as "--frequency"
  new_volume as "--new-volume MONTHS"
  skip as "--skip MONTHS"
  double as "--double MONTHS"
  omit as "--omit MONTHS"
}

pub fn ContactOptions.contact(self) -> Contact { Contact { name: @name, address: @address } }

pub fn PeriodOptions.period(self) -> Period {
  Period { from: @from.day_number(), to: @to.day_number() }
}

// Whether the command may save today's date, which then mustn't be in the future.
pub fn Command.saves_today(self) -> Bool {
  self is :receive(_, _, _, _) | :receive_file(_)
    or (self is :write_claims(given) and not given.dry_run)
}

pub fn ReceiveOptions.arrival(self, label: Label, today: Day) -> Arrival {
  Arrival { label, on: if @undated { none } else { @on?.day_number() else today } }
}

pub fn ReplyOptions.answer(self) -> Answer {
  if @promised is some(date) { return :about_copies(:promised(date.day_number())) }
  if @unavailable { return :about_copies(:unavailable) }
  if @not_published { :not_published } else { :withdrawn }
}

pub fn PatternOptions.pattern(self) -> Pattern {
  volumes: Volumes = match (@per_volume, @new_volume) {
    (some(count), _) => :after_count(count)
    (none, some(months)) => :in_months(months)
    (none, none) => :without_volumes
  }

  Pattern {
    first: @first.first,
    date: @dated,
    frequency: @frequency,
    volumes,
    is_continuous: @continuous,
    skips: @skip else Months {},
    doubles: @double else Months {},
    omits: @omit else Months {},
  }
}

// Returns the command that sets this pattern.
pub fn pattern_command(title: Str, pattern: Pattern) -> Text {
  var command = "pattern {title} --first {pattern.first} --dated {pattern.date}"
  command.add(" --frequency {pattern.frequency.name}")
  match pattern.volumes {
    :without_volumes => {}
    :after_count(count) => command.add(" --per-volume {count}")
    :in_months(months) => command.add(" --new-volume {months}")
  }

  if pattern.is_continuous { command.add(" --continuous") }
  if not pattern.skips.listed.is_empty() { command.add(" --skip {pattern.skips}") }
  if not pattern.doubles.listed.is_empty() { command.add(" --double {pattern.doubles}") }
  if not pattern.omits.listed.is_empty() { command.add(" --omit {pattern.omits}") }
  command
}
