// The data file: older layouts, damage, crashes and several people at once.
import codec
import server/scenarios {
  CommandResult, check_all_or_nothing, check_concurrent, read_file, read_file_bytes, run_command,
  write_file,
}
import ../main { ok, refused, with_machine }
import ./setups { with_library }

table Writer | arguments: Str {
  branch     | "branch west --name West --address Here"
  publisher  | "publisher acme --name Acme --address There --claim-days 60"
  receive    | "receive birds 12:1 east --on 2026-01-09"
  claims     | "--today 2026-04-01 claim"
  post       | "import post.csv"
}

fn with_post(scene: fn()) {
  with_library(() => {
    write_file("post.csv", "title,issue,branch,date\nbirds,12:1,east,\nbirds,12:2/3,central,\n")
    scene()
  })
}

const reads: List<Text> = ["list", "letters", "holdings", "--today 2026-04-01 missing"]

// Written by the command before a pattern could omit months.
const first_layout =
  "/adycoUGB+2d/ssSzSD6YkFhgjkF3zBhQUFBQWJBcIKIYCD6GFqCOQXfMGFBQUFQYGJBdIXfMOplk2Y33x38"
    + "QVSBpx+hBysI8hCQGrIzKY/AkKiTGXlOwdpZYcDjL2HAV8bAWisAgm9HdmsBAWHA1b4OQXBiQWGDlbeWvEP5"
    + "oQLkTmrhGX1OZAEBAQFgoQJhCrgVGeVPGXlOgjkF3zBhQUFBTA=="

test "data in the first layout still opens" with scenarios {
  with_machine(() => {
    write_file("serials.dat", codec.from_base64(first_layout) else panic("it's base64"))
    expect ok("list").contains(" monthly --new-volume jan --skip aug --double nov\n")
    _ = ok("receive t 1:3 a")
    expect ok("holdings") == "T\n  a: v.1:no.1,3 (lacks v.1:no.2)\n"
  })
}

// Written by the command before it kept replies.
const second_layout =
  "sRvBzYUGB+2d/ssSzSD6YkFhgjkF3zBhQUFBQWJBcIKIYCD6GFqCOQXfMGFBQUFQYGJBdIXfMOplk2Y33x38QVSB"
    + "px+hCCsI8hCQGrIz2HEpj8CQqJMZ5k/B2llhwOMvYMBaK2HAV8YAgm9HdmsBAWAOQXBiQWGDlbeWvEP5ogLkTmrh"
    + "GepPZAEBAQEZRFBkAQQBBGChAmEKuBUZUlEZ5k+COQXfMGFBQUFM"

test "data in the second layout still opens, and takes a reply" with scenarios {
  with_machine(() => {
    write_file("serials.dat", codec.from_base64(second_layout) else panic("it's base64"))
    expect ok("holdings") == "T\n  a: v.1:no.1,4 (lacks v.1:no.2-3)\n"
    _ = ok("reply t 1:2 --unavailable")
    expect ok("list")
      .ends_with(" --omit aug\n  a: paid 2026-01-01 to 2026-12-31\n  v.1:no.2: unavailable at a\n")
  })
}

// Written by the command when it claimed the double no.7/8 on two lines, on 2026-07-16.
const two_line_letter =
  "mgmCKoUGB+2d/ssSzSD6YkFhgjkF3zBhQUFBQWJBcIKIYCD6GFqCOQXfMGFBQUFQoQX/CXZrJHA339jzGapQAQJB"
    + "cFlFAUwKQQoKUApBCgoyMDI2LTA3LTE2CgpDbGFpbSAxOiBpc3N1ZXMgbm90IHJlY2VpdmVkCgpPdXIgcGFpZCBz"
    + "dWJzY3JpcHRpb25zIGNvdmVyIHRoZSBpc3N1ZXMgYmVsb3csIHdoaWNoIGhhdmUgbm90IHJlYWNoZWQgdXMuClBs"
    + "ZWFzZSBzZW5kIGEgY29weSBvZiBlYWNoIHRvIHRoZSBicmFuY2ggc2hvd24uIElmIG9uZSBpcyBkZWxheWVkLCBv"
    + "ciB3aWxsCm5vdCBiZSBwdWJsaXNoZWQsIHBsZWFzZSB0ZWxsIHVzLgoKU2VuZCB0byBBLCBBOgogIFQgbm8uNywg"
    + "ZGF0ZWQgMjAyNi0wNy0wMQogIFQgbm8uOCwgZGF0ZWQgMjAyNi0wNy0wMQoKWW91cnMgZmFpdGhmdWxseSwKTApi"
    + "QXSH3zDqZZNmZMo33z32HfxBVIGnH6EIKwjyEJAasjPYcSmPwJCokxmbUMBPD2DAWitgAIJvR3ZrAAdhwKDxDuBB"
    + "cGBiQWGEdSOVt5a8Q/lgYGSCb0d2awAHGapQgm9HdmsACBmqUKECYQq4FRm5UBmbUII5Bd8wYUFBQUw="

test "a letter that asked for a double twice keeps its text and its count" with scenarios {
  with_machine(() => {
    write_file("serials.dat", codec.from_base64(two_line_letter) else panic("it's base64"))
    first = ok("letters 1")
    expect first.contains(":\n  T no.7, dated 2026-07-01\n  T no.8, dated 2026-07-01\n\n")
    expect ok("--today 2026-08-13 claim")
      .contains(":\n  T no.7/8, dated 2026-07-01; already claimed on 2026-07-16\n\n")
    expect ok("letters 1") == first
    expect ok("letters") == """
      Letter  Written     Publisher  Copies
      1       2026-07-16  p          2
      2       2026-08-13  p          1

      """
  })
}

test "a file that's missing, in use or damaged is never overwritten" with scenarios {
  with_library(() => {
    expect run_command("init --name Other --address Here") == refused("the file already exists")
    expect run_command("--file other list").exit_code == 3
    write_file("serials.dat", "junk")
    expect run_command("branch west --name West --address Here") == CommandResult {
      exit_code: 3,
      stderr: "serials: the file is damaged, or isn't a library's data\n",
    }

    expect read_file("serials.dat") == "junk"
  })
}

test "a damaged byte is noticed, even where the data would still read" with scenarios {
  with_library(() => {
    var saved = read_file_bytes("serials.dat") else panic("it was saved")
    saved[saved.find_bytes("acme") else panic("it has the publisher")] = 'e'
    write_file("serials.dat", saved)
    expect run_command("claim --dry-run").exit_code == 3
  })
}

test "two commands at once act as if one ran after the other" with scenarios {
  first = each(Writer.all)
  second = each(Writer.all)
  with_post(() => check_concurrent(first.arguments, second.arguments, reads: reads))
}

test "a reply and another command about its number act as if one ran after the other"
    with scenarios {
  first = each("reply birds 12:1 --not-published", "cease birds 12:1")
  second =
    each("import post.csv", "--today 2026-04-01 claim", "reply birds 12:1/2 --promised 2027-04-01")
  with_post(() => check_concurrent(first, second, reads: reads))
}

test "whatever fails, a reply is saved for all of its numbers and branches, or none"
    with scenarios {
  set_time_limit(120s)
  with_post(() => check_all_or_nothing("reply birds 12:1/2 --unavailable", reads: reads))
}

test "whatever fails, a change is saved whole or not at all" with scenarios {
  set_time_limit(120s)
  writer = each(Writer.all)
  with_post(() => check_all_or_nothing(writer.arguments, reads: reads))
}
