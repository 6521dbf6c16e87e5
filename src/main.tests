// These tests run the real main on a simulated machine, where the date is 2027-03-01.
import server/scenarios {
  CommandResult, check_all_or_nothing, check_concurrent, read_file, run_command, write_file,
}

// Runs a command that has to succeed, and returns what it printed.
fn ok(arguments: Str) -> Text {
  result = run_command(arguments)
  expect (result.exit_code, result.stderr) == (0, "")
  result.stdout
}

fn refused(message: Str) -> CommandResult {
  CommandResult { exit_code: 1, stderr: "serials: {message}\n" }
}

fn with_library(scene: fn()) {
  scenarios.run(main, autostart: false, () => {
    _ = ok("init --name 'City Library' --address '1 Main St'")
    _ = ok("branch central --name Central --address '1 Main St'")
    _ = ok("branch east --name 'East Branch' --address '9 Dock Rd' --address Eastside")
    _ = ok("publisher acme --name 'Acme Press' --address 'PO Box 4' --claim-days 90")
    scene()
  })
}

test "what's set up is remembered, and can be changed" with scenarios {
  with_library(() => {
    expect ok("branch central --name Central --address '2 High St'") == "Changed branch central.\n"
    expect ok("list") == """
      City Library, 1 Main St
      branch central: Central, 2 High St
      branch east: East Branch, 9 Dock Rd, Eastside
      publisher acme: Acme Press, PO Box 4; takes claims for 90 days

      """
  })
}

test "a file that's missing, in use or damaged is never overwritten" with scenarios {
  with_library(() => {
    expect run_command("init --name Other --address Here") == refused("the file already exists")
    expect run_command("--file other list").exit_code == 3
    write_file("serials.dat", "junk")
    expect run_command("branch west --name West --address Here") == CommandResult {
      exit_code: 3,
      stderr: "serials: the file is damaged, or isn't a library's data\n",
    }

    expect read_file("serials.dat") == "junk"
  })
}

test "a mistake on the command line exits with 2" with scenarios {
  arguments = each("", "branch West --name W --address Here", "branch west --name W")
  with_library(() => { expect run_command(arguments).exit_code == 2 })
}

table Writer | arguments: Str {
  branch     | "branch west --name West --address Here"
  publisher  | "publisher acme --name Acme --address There --claim-days 60"
}

const reads: List<Text> = ["list"]

test "two commands at once act as if one ran after the other" with scenarios {
  first = each(Writer.all)
  second = each(Writer.all)
  with_library(() => check_concurrent(first.arguments, second.arguments, reads: reads))
}

test "whatever fails, a change is saved whole or not at all" with scenarios {
  writer = each(Writer.all)
  with_library(() => check_all_or_nothing(writer.arguments, reads: reads))
}
