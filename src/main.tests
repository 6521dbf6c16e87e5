// Runs the real main on a simulated machine, where the date is 2027-03-01. The tests here are about
// every command line. Those of each rule are in commands/, by subject.
import server/scenarios { CommandResult, run_command, write_file }
import ./commands/setups { with_library, with_two_titles }

// The machine has no data yet.
pub fn with_machine(scene: fn()) { scenarios.run(main, autostart: false, scene) }

// Runs a command that has to succeed, and returns what it printed.
pub fn ok(arguments: Str) -> Text {
  result = run_command(arguments)
  expect (result.exit_code, result.stderr) == (0, "")
  result.stdout
}

pub fn refused(message: Str) -> CommandResult {
  CommandResult { exit_code: 1, stderr: "serials: {message}\n" }
}

test "a mistake on the command line exits with 2" with scenarios {
  arguments = each("", "branch West --name W --address Here", "branch west --name W")
  with_library(() => { expect run_command(arguments).exit_code == 2 })
}

// Returns what each branch has paid for of t, and what it holds.
fn state_of_t() -> List<Text> {
  paid = ok("list")
    .lines()
    .filter(line => line.starts_with("  central: ") or line.starts_with("  east: "))
    .map(line => copy line)
  paid.first_items(2) + ok("holdings t").lines()[1..].map(line => copy line)
}

test "a command acts on every branch that it names, and on no other" with scenarios {
  named = each("central east", "east central", "central", "east")
  with_two_titles(90, 30, 14, () => {
    january = "--from 2025-01-01 --to 2025-01-31"
    _ = ok("receive t 1 central east")
    before = state_of_t()
    _ = ok("unreceive t 1 {named}")
    _ = ok("unsubscribe t {named} {january}")
    paid = "paid 2025-01-01 to 2025-01-31"
    expect state_of_t() == [
      if named.contains("central") { "  central: nothing paid" } else { "  central: {paid}" },
      if named.contains("east") { "  east: nothing paid" } else { "  east: {paid}" },
      if named.contains("central") { "  central: none" } else { "  central: no.1" },
      if named.contains("east") { "  east: none" } else { "  east: no.1" },
    ]

    _ = ok("subscribe t {named} {january}")
    _ = ok("receive t 1 {named}")
    expect state_of_t() == before
  })
}

test "a year out of range is refused, and the furthest in range break nothing" with scenarios {
  with_library(() => {
    expect run_command("--today 9999-01-01 holdings").exit_code == 2
    expect run_command("receive birds 12:1 east --on 6025-01-05").exit_code == 2
    write_file("post.csv", "title,issue,branch,date\nbirds,12:1,east,6025-01-05\n")
    expect run_command("import post.csv").exit_code == 1

    dated = each("1600-01-01", "2026-01-01")
    _ = ok("pattern birds --first 12:1 --dated {dated} --frequency annual --per-volume 12")
    for at, on in ["2027-03-01", "1600-01-01", "2027-03-01", "1600-01-01"] {
      _ = ok("receive birds 12:{at + 1} east --on {on}")
    }

    for today in ["1600-01-01", "2999-12-31"] {
      for command in ["holdings", "owed", "next", "missing --all", "claim --dry-run", "review"] {
        _ = ok("--today {today} {command}")
      }
    }
  })
}
