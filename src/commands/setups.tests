// The libraries that the tests of commands start from. A setup that only one file needs is at the
// top of that file.
import ../main { ok, with_machine }

pub table Branch | options: Str {
  central        | "--name Central --address '1 Main St'"
  east           | "--name 'East Branch' --address '9 Dock Rd' --address Eastside"
}

// City Library has these branches and no titles. Acme Press takes claims for 90 days.
pub fn with_branches(branches: [Branch], scene: fn()) {
  with_machine(() => {
    _ = ok("init --name 'City Library' --address '1 Main St'")
    for branch in branches { _ = ok("branch {branch.name} {branch.options}") }
    _ = ok("publisher acme --name 'Acme Press' --address 'PO Box 4' --claim-days 90")
    scene()
  })
}

// Adds a title from Acme. `paid` is what `subscribe` takes after the title.
pub fn add_title(code: Str, name: Str, pattern: Str, paid: Str) {
  _ = ok("title {code} --name '{name}' --publisher acme")
  _ = ok("pattern {code} {pattern}")
  _ = ok("subscribe {code} {paid}")
}

// Bird Life is a monthly whose volume 12 is 2026, and both branches have paid for that year.
pub fn with_library(scene: fn()) {
  with_branches(Branch.all, () => {
    pattern = "--first 12:1 --dated 2026-01-01 --frequency monthly --new-volume jan"
    add_title("birds", "Bird Life", pattern, "central east --from 2026-01-01 --to 2026-12-31")
    scene()
  })
}

// Bird Life has this pattern, and both branches have paid for 2023 to 2027.
pub fn with_birds(pattern: Str, scene: fn()) {
  with_branches(Branch.all, () => {
    add_title("birds", "Bird Life", pattern, "central east --from 2023-01-01 --to 2027-12-31")
    scene()
  })
}

// Titles t and u are monthlies from no.1, and both branches have paid for January 2025. Each title
// has a publisher of its own, with these claim days.
pub fn with_two_titles(t_days: Int, u_days: Int, grace_days: Int, scene: fn()) {
  with_branches(Branch.all, () => {
    for (code, claim_days) in [("t", t_days), ("u", u_days)] {
      pattern = "--first 1 --dated 2025-01-01 --frequency monthly"
      add_title(code, code, pattern, "central east --from 2025-01-01 --to 2025-01-31")
      _ = ok("publisher {code}-press --name Press --address There --claim-days {claim_days}")
      _ = ok("title {code} --name {code} --publisher {code}-press --grace-days {grace_days}")
    }

    scene()
  })
}
