// Writes a claim letter to each publisher, and records the claims.
import unicode
import ./claiming { Agenda, Missing, Request }
import ./comparison { Awaited }
import ./days { Day }
import ./findings { pattern_warning }
import ./library { Letter, Library, Refusal }
import ./names { Code, Contact }
import ./numbering { Label, Number }

const divider = "=".repeat(72)

// One line of a letter, which asks for one copy.
data Entry { branch: Code, title: Code, label: Label, dated: Day, ending: Text }

// Returns today's letters without recording them.
pub fn preview(library: Library, today: Day) -> Text {
  agenda = todays_agenda(library, today)
  letters = compose(library, agenda.due, today)
  output = printout(library, agenda, letters, today)
  if letters.is_empty() { output } else { "{output}This was a dry run, so nothing was recorded.\n" }
}

// Records the claims that are due, and returns their letters. The letters are saved with the
// claims, so that none is lost if printing fails.
pub fn issue(edit library: Library, today: Day) -> Text {
  // The letters that were already recorded stay exactly as they were.
  claim library.letters.starts_with(old library.letters)

  agenda = todays_agenda(library, today)
  letters = compose(library, agenda.due, today)
  for request in agenda.due {
    edit subscription = library.title(request.title).subscription(request.branch)
    subscription.claimed[request.item.awaited.dating.number] = today
  }

  library.letters.extend(letters)
  todays =
    library.letters.filter(letter => letter.written == today).map(letter => "{letter.number}")
  output = printout(library, agenda, letters, today)
  if todays.is_empty() { output } else { "{output}Letters recorded today: {todays.join(", ")}.\n" }
}

fn printout(library: Library, agenda: Agenda, letters: [Letter], today: Day) -> Text {
  claims: Text = if letters.is_empty() { "No claims are due.\n" } else { joined(letters) }
  notes = agenda.held_back.map(
    request => held_back_note(library.titles[request.title].name, request, today)
  )
  claims + warnings(library, agenda.due, today) + notes.join("")
}

fn held_back_note(title: Str, request: Request, today: Day) -> Text {
  item = request.item
  what = "{title} {item.awaited.dating.number} for {request.branch}"
  (standing, deadline) = (item.standing(today), days.date(item.deadline))
  if standing is :waiting {
    return "Note: {what} can only be claimed from {days.date(item.claim_from)} to {deadline}.\n"
  }

  when: Text = if standing is :late_extra { "now" } else { "by {deadline}" }
  "Note: {what} can't be claimed, since its date is unclear. Ask the publisher {when}.\n"
}

fn joined(letters: [Letter]) -> Text { letters.map(letter => "{letter.text}{divider}\n").join("") }

// A title whose pattern keeps failing is still claimed, since its deadlines don't wait. But staff
// should know before they post the letter.
fn warnings(library: Library, requests: [Request], today: Day) -> Text {
  codes = Set.of(requests.map(request => request.title))
  codes.map(code => pattern_warning(code, library.titles[code], today)).join("")
}

fn todays_agenda(library: Library, today: Day) -> Agenda {
  // It has the claims and the notes of every title, and no others.
  claim every request: Request {
    result.due.has(request) == any code, title in library.titles {
      Agenda.of(code, title, library.terms(title), today).due.has(request)
    }
  }

  claim every request: Request {
    result.held_back.has(request) == any code, title in library.titles {
      Agenda.of(code, title, library.terms(title), today).held_back.has(request)
    }
  }

  var agenda = Agenda {}
  for code, title in library.titles {
    more = Agenda.of(code, title, library.terms(title), today)
    agenda.due += more.due
    agenda.held_back += more.held_back
  }

  agenda
}

fn compose(library: Library, requests: [Request], today: Day) -> List<Letter> {
  var letters = List<Letter>()
  for publisher, owed in requests.group_by(request => library.titles[request.title].publisher) {
    number = library.letters.size + letters.size + 1
    entries = entries_for(owed)
    text = heading(library.contact, library.publishers[publisher].contact, number, today)
      + body(library, entries)
    letters.push(Letter { number, written: today, publisher, copies: entries.size, text })
  }

  letters
}

// Gives each number a line, in order. The two numbers of a predicted double share the first one's,
// if both are asked for and their lines differ in nothing else.
fn entries_for(requests: [Request]) -> List<Entry> {
  // Nothing that's due is left out.
  claim every request in requests {
    any entry in result { entry.asks_for(request) }
  }

  // No line names a number that isn't due, for that title and branch.
  claim every entry in result { entry.is_all_due(requests) }

  // A line names the whole predicted issue if all of that is due alike, and otherwise one number.
  claim every entry in result {
    any request in requests { entry.is_line_of(request, requests) }
  }

  // No line is there twice, so a double is asked for once.
  claim result.all_distinct(entry => entry)

  singles = Set.of(requests.map(request => entry_for(request, request.item.awaited.dating.number)))
  prove every request in requests {
    if widest_entry(request, singles) returns entry {
      entry.is_line_of(request, requests) and entry.is_all_due(requests)
    }
  } by {
    widest_is_right(request, requests, singles)
  }

  Set.of(requests.map(request => widest_entry(request, singles))).keys()
}

proof fn widest_is_right(request: Request, requests: [Request], singles: Set<Entry>) {
  require requests.has(request)
  require every entry: Entry {
    singles.has(entry)
      == any each in requests { entry == entry_for(each, each.item.awaited.dating.number) }
  }

  claim widest_entry(request, singles).is_line_of(request, requests)
  claim widest_entry(request, singles).is_all_due(requests)
}

// `singles` has the line that each number would have by itself.
fn widest_entry(request: Request, singles: Set<Entry>) -> Entry {
  Awaited { dating, issue, .. } = request.item.awaited
  own = entry_for(request, dating.number)
  is_whole = issue.printed_numbers().all(each => singles.has(entry_for(request, each)))
  if is_whole { Entry { ..own, label: issue } } else { own }
}

// Whether the line has this number on its label, with the right branch, title, date and ending.
spec fn Entry.asks_for(self, request: Request) -> Bool {
  @branch == request.branch
    and @title == request.title
    and @label.prints(request.item.awaited.dating.number)
    and @dated == request.item.awaited.dating.dated
    and @ending == ending(request.item)
}

spec fn Entry.is_all_due(self, requests: [Request]) -> Bool {
  every number: Number {
    if @label.prints(number) {
      any request in requests {
        request.item.awaited.dating.number == number and @asks_for(request)
      }
    }
  }
}

spec fn Entry.is_line_of(self, request: Request, requests: [Request]) -> Bool {
  Awaited { dating, issue, .. } = request.item.awaited
  is_whole = Entry { ..self, label: issue }.is_all_due(requests)
  @asks_for(request) and @label == if is_whole { issue } else { Label.single(dating.number) }
}

fn entry_for(request: Request, number: Number) -> Entry {
  Request { title, branch, item } = request
  Entry {
    branch,
    title,
    label: Label.single(number),
    dated: item.awaited.dating.dated,
    ending: ending(item),
  }
}

fn ending(item: Missing) -> Text {
  var text = ""
  if item.awaited.cause is :lost_copy { text.add("; another branch has it") }
  if item.claimed is some(day) { text.add("; already claimed on {days.date(day)}") }
  if item.reply is some(:promised(day)) { text.add("; promised by {days.date(day)}") }
  text
}

fn heading(sender: Contact, publisher: Contact, number: Int, today: Day) -> Text {
  """
    {address_block(sender)}

    {address_block(publisher)}

    {days.date(today)}

    Claim {number}: issues not received


    """
}

fn address_block(contact: Contact) -> Text { "{contact.name}\n{contact.address.join("\n")}" }

fn body(library: Library, entries: [Entry]) -> Text {
  var text = """
    Our paid subscriptions cover the issues below, which have not reached us.
    Please send a copy of each to the branch shown. If one is delayed, or will
    not be published, please tell us.

    """

  for branch, its in entries.sorted_by(entry => entry.branch[..]).group_by(entry => entry.branch) {
    text.add("\nSend to {library.branches[branch].one_line()}:\n")
    for entry in its {
      title = library.titles[entry.title].name
      text.add("  {title} {entry.label}, dated {days.date(entry.dated)}{entry.ending}\n")
    }
  }

  text + "\nYours faithfully,\n{library.contact.name}\n"
}

pub fn reprint(library: Library, number: Int) -> Text {
  letter = library.letters.first_where(each => each.number == number)
    else fail Refusal { message: "there's no letter {number}" }
  letter.text
}

pub fn list(library: Library) -> Text {
  if library.letters.is_empty() { return "No letters have been written.\n" }
  var rows: List<List<Text>> = [["Letter", "Written", "Publisher", "Copies"]]
  for letter in library.letters {
    rows.push([
      "{letter.number}",
      "{days.date(letter.written)}",
      letter.publisher,
      "{letter.copies}",
    ])
  }

  unicode.format_table(rows, [])
}
