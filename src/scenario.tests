import random

const setup = "office north 2\ncolluder harbor 1\noffice south 3\nparcel lot#4 ada\n"

test "every kind of line is read, and comments are skipped" {
  scenario = parse(
    setup + """
      # A comment.

      transfer lot#4 from ada to bo at south  # Another.
      partition north harbor | harbor south
      partition south north
      loss 15
      rounds 2
      heal
      award lot#4 to cy at north
      inquiry
      """
  )
  expect scenario.roster.total == 6 and scenario.honest_offices() == [0, 2]
  expect scenario.owners["lot#4"] == :owned("ada")
  sale = Transfer { number: 7, parcel: "lot#4", kind: :sale("ada"), buyer: "bo" }
  award = Transfer { number: 13, parcel: "lot#4", kind: :award, buyer: "cy" }
  expect scenario.lodgings == [Lodging { transfer: sale }, Lodging { transfer: award }]
  expect [7, 8, 13, 14].map(line => scenario.lodged_before(line).size) == [0, 1, 1, 2]
  expect scenario.steps == [
    :lodge(2, 0),
    :partition([[0, 1], [1, 2]]),
    :partition([[2, 0]]),
    :loss(15),
    :rounds(2),
    :partition([[0, 1, 2]]),
    :lodge(0, 1),
    :inquiry(14),
  ]
}

fn complaint(lines: Str) -> Text {
  _ = parse(setup + lines) catch e { return e.text() }
  "none"
}

test "a mistake in the offices or parcels is reported with its line" {
  expect complaint("colluder north 1") == "line 5: there's already an office named north"
  expect complaint("office | 1") == "line 5: an office can't be named |"
  expect complaint("office east {each("0", "-1", "1.5", "9223372036854775808")}")
    == "line 5: a weight has to be a whole number from 1 to 9223372036854775807"
  expect complaint("office east 9223372036854775802")
    == "line 5: the weights add up to more than 9223372036854775807"
  expect complaint("office east") == "line 5: expected `office NAME WEIGHT`"
  expect complaint("parcel lot#4 bo") == "line 5: there's already a parcel named lot#4"
  expect complaint("parcel mill \u{1b}[2J") == "line 5: a name can't have a control character"
  expect complaint("heal\nparcel mill bo") == "line 6: offices and parcels have to come first"
  expect parse(each("", "colluder harbor 1")) fails :no_honest_office
}

test "a mistake in a step is reported with its line" {
  expect complaint("transfer mill from a to b at north") == "line 5: there's no parcel named mill"
  expect complaint("transfer lot#4 from a to b at east") == "line 5: there's no office named east"
  expect complaint("transfer lot#4 from a to b at harbor")
    == "line 5: harbor is a colluder, and takes no transfers"
  expect complaint(each("partition north | harbor", "partition north south | south"))
    == "line 5: south is honest, so it has to be on exactly one side"
  expect complaint("partition north harbor harbor | south") == "line 5: harbor is on one side twice"
  expect complaint(each("partition north | south |", "partition | north south"))
    == "line 5: a side has no offices"
  expect complaint("loss 101") == "line 5: a loss has to be a whole number from 0 to 100"
  expect complaint("rounds -1").starts_with("line 5: a count of rounds has to be")
  expect complaint("inquiry north") == "line 5: expected `inquiry` by itself"
  expect complaint("vote").starts_with("line 5: expected office, colluder")
}

test "an award is checked like a transfer" {
  expect complaint("award mill to b at north") == "line 5: there's no parcel named mill"
  expect complaint("award lot#4 to b at east") == "line 5: there's no office named east"
  expect complaint("award lot#4 to b at harbor")
    == "line 5: harbor is a colluder, and takes no transfers"
  expect complaint("award lot#4 to b") == "line 5: expected `award PARCEL to NAME at OFFICE`"
}

test "a quorum goes anywhere among the offices and parcels" {
  var lines = setup.lines()
  lines.insert(each(0..5), "quorum 750/1000  # By the charter.")
  scenario = parse(lines.join("\n"))
  expect scenario.roster.quorum == Quorum { numerator: 750, denominator: 1000 }
  expect scenario.roster.total == 6 and scenario.steps.is_empty()
}

test "a quorum is from two-thirds to the whole" {
  expect complaint("quorum {each("2/3", "666/999", "667/1000", "1/1", "1000/1000")}") == "none"
  expect complaint("quorum {each("2/1", "1000/999")}")
    == "line 5: a quorum can't be more than the whole"
  expect complaint("quorum {each("1/1000", "1/2", "501/1000", "3/5", "666/1000", "665/998")}")
    == "line 5: a quorum has to be at least 2/3, or a conflict could name less than a third of the weight"
}

test "a mistake in a quorum line is reported with its line" {
  expect complaint("quorum {each("", "1", "0.75", "3 / 4", "3/ 4", "3 /4", "3/4 4/5")}")
    == "line 5: expected `quorum N/D`, with no spaces around the slash"
  expect complaint("quorum {each("0/0", "/4", "-3/-4", "1.5/2", "1001/1001")}")
    == "line 5: a quorum's numerator has to be a whole number from 1 to 1000"
  expect complaint("quorum {each("1/0", "3/", "3/4/5", "1000/1001", "1/9223372036854775808")}")
    == "line 5: a quorum's denominator has to be a whole number from 1 to 1000"
  expect complaint("quorum 2/3\nquorum {each("2/3", "3/4")}") == "line 6: there's already a quorum"
  expect complaint("{each("heal", "loss 0", "rounds 0", "inquiry")}\nquorum 2/3")
    == "line 6: the quorum has to come before the first step"
}

const line_breaks = "\u{b}\u{c}\r\u{85}\u{2028}\u{2029}"

test "a comment is refused just if it holds something that looks like the end of a line" {
  before = each("#", "heal # a", "heal\t#", "heal\r#", "\u{c}#", "parcel a#b\rbo # c #")
  after = each("heal", "\r\nheal", "")
  for code in 0..0x2100 {
    char = Char.of(u32(code)) else continue
    if char == '\n' or 0x100 <= code < 0x2000 { continue }
    said = complaint("{before}{char}{after}")
    if line_breaks.contains("{char}") {
      expect said.starts_with("line 5: a comment can't have U+")
    } else {
      expect said == "none"
    }
  }
}

// The spellings in each row look alike, and unlike those in any other.
const lookalikes: List<List<Text>> = [
  ["bo", "bo\u{a0}", "\u{3000}bo", "b\u{200b}o", "b\u{ad}o\u{202f}", "bo\u{fe0f}", "\u{feff}bo"],
  ["Bo", "B\u{2060}o", "Bo\u{3164}"],
  ["b\u{f3}", "bo\u{301}", "bo\u{34f}\u{301}", "bo\u{a0}\u{301}"],
  ["b\u{1ed9}", "bo\u{323}\u{302}", "bo\u{302}\u{323}"],
  ["\u{ff42}o"],  // A wide b is only the same letter in NFKC.
  ["\u{ac00}", "\u{1100}\u{1161}"],
  ["\u{a0}", "\u{200d}"],
]

test "a person's name is refused just if an earlier one looks like it, and differs" (seed: Int) {
  var rng = random.new(seed), lines = "", used = List<(Int, Text)>()
  for line in 5..12 {
    form = if line < 7 {
      "parcel p{line} _"
    } else if rng.chance(0.5) {
      "transfer lot#4 from _ to _ at north"
    } else {
      "award lot#4 to _ at north"
    }

    for word in form.words() {
      person = rng.below(lookalikes.size)
      name = lookalikes[person][rng.below(lookalikes[person].size)]
      if word == "_" { used.push((person, name)) }
      lines.add("{word.replace("_", name)} ")
    }

    lines.add("\n")
    if used.any(a => used.any(b => a.0 == b.0 and a.1 != b.1)) {
      expect complaint(lines).starts_with("line {line}: ")
        and complaint(lines).contains("looks like")
      return
    }

    expect complaint(lines) == "none"
  }
}

test "the names of offices and parcels aren't compared by their looks" {
  expect complaint("office north\u{a0} 1\nparcel lot#4\u{a0} ada\nparcel ada\u{a0} ada") == "none"
}
