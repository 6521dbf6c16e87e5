// The commands that set up branches, publishers and titles. Each returns what to print.
import ./library { Library, Publisher }
import ./names { Code, Contact }
import ./options { PublisherOptions }

pub fn set_branch(edit library: Library, code: Code, contact: Contact) -> Text {
  previous = library.branches.put(code, contact)
  "{added_or_changed(previous is none)} branch {code}.\n"
}

pub fn set_publisher(edit library: Library, code: Code, given: PublisherOptions) -> Text {
  contact = Contact { name: given.name, address: given.address }
  previous = library.publishers.put(code, Publisher { contact, claim_days: given.claim_days })
  "{added_or_changed(previous is none)} publisher {code}.\n"
}

fn added_or_changed(is_new: Bool) -> Str {
  if is_new { "Added" } else { "Changed" }
}

pub fn list(library: Library) -> Text {
  var output = "{one_line(library.contact)}\n"
  for code, branch in library.branches { output.add("branch {code}: {one_line(branch)}\n") }
  for code, publisher in library.publishers {
    output.add("publisher {code}: {one_line(publisher.contact)}")
    output.add("; takes claims for {publisher.claim_days} days\n")
  }

  output
}

fn one_line(contact: Contact) -> Text { "{contact.name}, {contact.address.join(", ")}" }
