// serials: predicts magazine issues, checks them in and claims the ones that never came.
import cli
import io
import system
import zone
import ./catalog
import ./checkin
import ./days { Day }
import ./letters
import ./library { Library, Refusal }
import ./options { Command, Options }
import ./patterns
import ./replies
import ./reports
import ./storage

claim never uses files except [files.read, storage.create, storage.change]

// Does the command, and returns what to print.
fn run(command: Command, path: Path, today: Day) -> Text {
  // All that a command changes is saved in one step.
  claim storage.create.calls.size + storage.change.calls.size <= 1

  // A dry run saves nothing, and only the pattern command adopts a pattern.
  claim if command is :write_claims(given) and given.dry_run { storage.change never called }
  claim if command is not :pattern(_, _) { patterns.Schedule.changed_to never called }

  match command {
    :init(given) => {
      storage.create(path, Library { contact: given.contact() })
      "Started the data for {given.name}.\n"
    }
    :branch(code, given) => {
      storage.change(path, (edit saved) => catalog.set_branch(edit saved, code, given.contact()))
    }
    :publisher(code, given) => {
      storage.change(path, (edit saved) => catalog.set_publisher(edit saved, code, given))
    }
    :title(code, given) => {
      storage.change(path, (edit saved) => catalog.set_title(edit saved, code, given))
    }
    :pattern(code, given) => {
      storage.change(path, (edit saved) => catalog.set_pattern(edit saved, code, given.pattern()))
    }
    :subscribe(code, branches, given) => {
      storage.change(
        path,
        (edit saved) => catalog.subscribe(edit saved, code, branches, given.period()),
      )
    }
    :unsubscribe(code, branches, given) => {
      storage.change(
        path,
        (edit saved) => catalog.unsubscribe(edit saved, code, branches, given.period()),
      )
    }
    :receive(code, label, branches, given) => {
      arrival = given.arrival(label, today)
      storage.change(
        path,
        (edit saved) => checkin.receive(edit saved, code, branches, arrival, today),
      )
    }
    :receive_file(file) => {
      text = io.read_text(file.path())
      storage.change(path, (edit saved) => checkin.receive_rows(edit saved, text, today))
    }
    :unreceive(code, label, branches) => {
      storage.change(path, (edit saved) => checkin.unreceive(edit saved, code, branches, label))
    }
    :next(only, given) => reports.next(storage.load(path), only, given.count, today)
    :missing(only, given) => {
      reports.missing(storage.load(path), only, given.branch, given.all, today)
    }
    :write_claims(given) if given.dry_run => letters.preview(storage.load(path), today)
    :write_claims(_) => storage.change(path, (edit saved) => letters.issue(edit saved, today))
    :letters(some(number)) => letters.reprint(storage.load(path), number)
    :letters(none) => letters.list(storage.load(path))
    :reply(code, label, given) => {
      storage.change(
        path,
        (edit saved) => replies.reply(
          edit saved,
          code,
          label,
          given.branches,
          given.answer(),
          today,
        ),
      )
    }
    :cease(code, given) if given.issue is some(label) => {
      storage.change(path, (edit saved) => replies.cease(edit saved, code, label, today))
    }
    :cease(code, _) => storage.change(path, (edit saved) => replies.resume(edit saved, code))
    :owed(only, given) => reports.owed(storage.load(path), only, given.branch, today)
    :holdings(only, given) => reports.holdings(storage.load(path), only, given.branch, today)
    :expand(statement) => reports.expand(statement)
    :review(only) => reports.review(storage.load(path), only, today)
    :list => catalog.list(storage.load(path))
  }
}

fn today_for(given: Options) -> Day {
  real = zone.local(system.time_zone()).to_local(Clock.now()).date.day_number()
  chosen = given.today?.day_number() else return real
  if chosen > real and given.command.saves_today() {
    fail Refusal { message: "nothing can be recorded with --today in the future" }
  }

  chosen
}

fn report(exit_code: u8, message: Str) -> u8 {
  io.report(exit_code, "serials: {system.unquoted_line(message)}")
}

fn main() -> u8 {
  given = cli.read<Options>("serials", reject_repeats: true) catch e { return cli.report(e) }
  path: Path = if given.file is some(file) { file.path() } else { "serials.dat" }
  output = run(given.command, path, today_for(given)) catch failure {
    return match failure {
      Refusal(refusal) => report(1, refusal.message)
      storage.Unreadable(:not_started) =>
        report(3, "there's no data here. Run init, or give --file")
      storage.Unreadable(:damaged) => report(3, "the file is damaged, or isn't a library's data")
      zone.UnknownZone(e) => report(2, "{e}")
      io.Error(e) => report(3, "{e}")
    }
  }

  io.with_stdout(add => add(output)) catch e {
    return report(3, "the command was done, but its output was lost: {e}")
  }

  0
}
