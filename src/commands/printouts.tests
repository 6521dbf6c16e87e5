// Ways to read back what the commands print.
import ../main { ok }

// Returns each word that names an issue with a volume.
pub fn numbers_in(printed: Str) -> List<Text> {
  printed.words().filter(word => word.starts_with("v.")).map(word => copy word.trim_suffix(","))
}

// Returns the last column of `missing --all`.
pub fn statuses(today: Str) -> List<Text> {
  lines = ok("--today {today} missing --all").lines().map(line => copy line)
  column = lines[0].find_bytes("Status") else return []
  lines[1..].map(line => copy line[column..])
}

// Returns the lines of today's letters that name a copy, and records nothing.
pub fn claim_lines(today: Str) -> List<Text> {
  ok("--today {today} claim --dry-run")
    .lines()
    .filter(line => line.contains(", dated "))
    .map(line => copy line.trim_prefix("  Bird Life "))
}

// Returns what `list` shows after the subscriptions.
pub fn listed_replies() -> List<Text> {
  lines = ok("list").lines().map(line => copy line.trim())
  last = lines.find_last_where(line => line.contains(": paid ")) else panic("something is paid")
  lines[last + 1..]
}
