// The scores that the head judge enters with --score, for judges whose devices are down.
import system
import ./scoring { Number, Scale, Score }

pub table Mistake | reason: LogLine {
  no_equals       | "must be NAME=POINTS"
  unknown_name    | "that name isn't on the panel"
  repeated_name   | "that name was given twice"
  invalid_score   | "that isn't a valid score, which is 0 or more with at most three decimal places"
  off_scale       | "that score is off the scale"
}

pub data BadScore { argument: Text, mistake: Mistake }

BadScore is Shown {
  fn text(self) -> LogLine {
    quoted = system.unquoted_line("\"{@argument}\"")  // A log would escape these quotes.
    "--score {quoted}: {@mistake.reason}"
  }
}

spec fn name_in(argument: Str) -> Str { argument.cut_last('=').0 }

spec fn number_in(argument: Str) -> Number? { Number.read(try argument.cut_last('=').1) }

spec fn is_valid(argument: Str, panel: [Text], scale: Scale) -> Bool {
  panel.has(name_in(argument))
    and number_in(argument) is some(number)
    and number >= 0
    and scoring.is_on_scale(number, scale)
}

// Reads arguments such as "ed=7.5", and returns their scores by judge.
pub fn parse(arguments: [Text], panel: [Text], scale: Scale) -> Map<Text, Score> {
  // Each score goes to the judge that it names, and nobody else gets one.
  claim if succeeds {
    every argument in arguments {
      result.get(name_in(argument)) is some(score) and number_in(argument) == score
    }
  }

  claim if succeeds {
    every judge, score in result {
      panel.has(judge)
        and scoring.is_on_scale(score, scale)
        and any argument in arguments { name_in(argument) == judge }
    }
  }

  // Only an invalid argument or a repeated name is refused, and a repeat never gets through.
  claim if succeeds { result.size == arguments.size }
  claim if fails {
    any at, argument in arguments {
      not is_valid(argument, panel, scale)
        or any earlier in arguments[..at] { name_in(earlier) == name_in(argument) }
    }
  }

  var scores = Map<Text, Score>()
  for at, argument in arguments {
    invariant every named, _ in scores {
      any earlier in arguments[..at] { name_in(earlier) == named }
    }

    (judge, some(written)) = argument.cut_last('=')
      else fail BadScore { argument, mistake: :no_equals }
    if not panel.has(judge) { fail BadScore { argument, mistake: :unknown_name } }
    if scores.has(judge) { fail BadScore { argument, mistake: :repeated_name } }
    score = parse_score(written) else fail BadScore { argument, mistake: :invalid_score }
    if not scale.allows(score) { fail BadScore { argument, mistake: :off_scale } }
    scores[judge] = score
  }

  scores
}

fn parse_score(text: Str) -> Score? { Score.of(try Number.read(text)) }
