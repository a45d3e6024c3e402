// Reaches each judge's scoring device by HTTP. README.md describes the messages.
import json
import web
import ./ballots { Ballot, Reply }
import ./rounds { Judges, Problem }
import ./scoring { Scale, Score }

// A device that has left the network refuses nothing, and the system tries it less and less often.
// Starting afresh finds it sooner when it comes back.
const connect_timeout = 2s

// No other judge is heard while a reply is being decoded, so that has to be quick.
const max_reply_bytes = 65_536

// Each judge's address, by name.
pub data Devices { sites: Map<Text, web.Site> }

pub Devices is Judges {
  fn ask(self, judge: Str, ballot: Ballot, scale: Scale, slip: Score?) -> Judges.ask {
    // A reply is passed on just as it was decoded, so its ballot and its name are the device's own.
    claim match result {
      :replied(reply) => last json.decode<Reply> returned decoded and decoded == reply
      else => json.decode<Reply> never returned _
    }

    site = @sites.get(judge) else panic("every judge on the panel has a device")

    // The round limits the wait for an answer, and does the retrying.
    request = web.Request {
      method: "POST",
      body: :json(request_body(ballot, scale, slip)),
      effect: :repeatable,
      timeout: forever,
      max_body: max_reply_bytes,
      allow_close_delimited: true,  // A reply is a JSON object, so it can't be decoded if it's cut.
    }

    sent = web.Client { site, network: web.Network { connect_timeout } }.send("/", request)
    match sent {
      :response(response) if response.status == 200 => read_reply(response.body)
      :response(response) => :no_score(problem_with(response.status))

      // Only a 200 needs its body, so any other status is reported however large its body is.
      :too_large(status, part) =>
        :no_score(if status != 200 and part is :body { problem_with(status) } else { :unreadable })
      :timed_out | :canceled(_) => :no_score(:no_answer)
      :truncated(_, :timed_out | :stalled | :out_of_time) => :no_score(:no_answer)
      :truncated(_, _) => :no_score(:unreadable)
      :not_sent(:timed_out) => :no_score(:unreachable("couldn't connect in time"))
      :not_sent(_) | :lost(_) | :invalid(_) => :no_score(:unreachable(sent.describe()))
    }
  }
}

fn request_body(ballot: Ballot, scale: Scale, slip: Score?) -> Text {
  var body = json.object()
    .put("run", ballot.run)
    .put("performance", ballot.performance)
    .put("round", ballot.round.name)
  numbers: [(Str, Score?)] = [
    ("max_score", scale.max_score),
    ("step", scale.step),
    ("refused", slip),
  ]
  for (name, number) in numbers {
    // Left to itself, the encoder would write 10 as 10.000.
    if number is some(given) { body = body.raw(name, given.text().without_trailing_zeros()) }
  }

  body.finish()
}

fn read_reply(body: [u8]) -> Judges.ask {
  :replied(json.decode<Reply>(body) catch _ { return :no_score(:unreadable) })
}

// Why a response whose status isn't 200 has no score.
table problem_with(status: u16) -> Problem {
  202  => :not_ready
  else => :bad_status(status)
}
