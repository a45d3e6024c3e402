const panel: List<Text> = ["Ann Lee", "seat", "seat=2", "ed"]
const diving = Scale { max_score: 10, step: 0.5 }

test "a name is all that comes before the last equals sign" {
  expect parse(["seat=2=0", "Ann Lee=10.000", "seat=2"], panel, diving)
    == Map.of_pairs([("Ann Lee", 10), ("seat", 2), ("seat=2", 0)])
}

fn mistake_in(arguments: [Text]) -> BadScore? {
  _ = parse(arguments, panel, diving) catch e { return e }
  none
}

test "each mistake is told apart, with the argument that has it" {
  (mistake, arguments): (Mistake, List<Text>) = each(
    (:no_equals, ["", "ed", "7.5"]),
    (:unknown_name, ["=7", "Ed=7", "ed =7", "AnnLee=7", "ed==7", "ed=7=7"]),
    (:repeated_name, ["seat=7", "seat=8"]),
    (:invalid_score, ["ed=", "ed=-1", "ed=7.5001", "ed=7,5", "ed= 7", "ed=9223372036854775.808"]),
    (:off_scale, ["ed=10.5", "ed=7.25"]),
  )
  for argument in arguments {
    expect mistake_in(["seat=7", argument]) == BadScore { argument, mistake }
  }
}
