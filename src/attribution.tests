fn printed(publisher: Str, minute: Int, credited_to: List<Text> = []) -> Witness {
  Witness {
    article: "{publisher}-{minute}",
    publisher,
    published_at: Moment.from_seconds(minute * 60),
    credited_to,
  }
}

fn holders(witnesses: [Witness]) -> List<Text> {
  rights(witnesses).map(right => "{right.holder} by {right.basis} in {right.original}")
}

test "an uncredited word is the first publisher's, in whatever order the articles were loaded" {
  expect holders([printed("delta", 9), printed("nile", 5), printed("nile", 7)])
    == ["nile by first_published in nile-5"]
}

test "a tie makes both publishers holders" {
  expect holders([printed("nile", 5), printed("delta", 5), printed("sinai", 6)])
    == ["delta by first_published in delta-5", "nile by first_published in nile-5"]
}

test "a credit in any copy beats an earlier printing, and counts from the first" {
  expect holders([printed("nile", 5), printed("delta", 9, ["mena"])])
    == ["mena by credit in nile-5"]
}

test "the agency's own report is the original" {
  expect holders([printed("nile", 5, ["mena"]), printed("mena", 6, ["mena"])])
    == ["mena by credit in mena-6"]
}

test "credits that disagree all hold" {
  expect holders([printed("nile", 5, ["mena"]), printed("delta", 9, ["afp"])])
    == ["afp by credit in nile-5", "mena by credit in nile-5"]
}
