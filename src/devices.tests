const ballot = Ballot { run: "r1", performance: "dive-7", round: :first }
const ballot_json = `{"run":"r1","performance":"dive-7","round":"first"}`

fn ask_ann(edit http: web.FakeHttp, scale: Scale = Scale {}, slip: Score? = none) -> Judges.ask {
  sites = Map<Text, web.Site>.of_pairs([("ann", web.site("http://desk.example/ann"))])
  with Http = edit http {
    with Judges = Devices { sites } { Judges.ask("ann", ballot, scale, slip) }
  }
}

fn answer_to(response: web.SendResult) -> Judges.ask {
  var http = web.FakeHttp { replies: [response] }
  ask_ann(edit http)
}

test "the ballot is posted to the judge's address, and a 200 holds the reply" {
  body = `{"ballot":` + ballot_json + `,"judge":"ann","score":7.5}`
  var http = web.FakeHttp { replies: [web.reply(200, body)] }
  expect ask_ann(edit http) == :replied(Reply { ballot, judge: "ann", score: 7.5 })

  [request] = http.sent else panic("there's one request")
  expect request.method == "POST" and request.url == "http://desk.example/ann"
  expect request.body == ballot_json.bytes
}

test "a review's request names its round" {
  expect request_body(Ballot { ..ballot, round: :review }, Scale {}, none)
    == `{"run":"r1","performance":"dive-7","round":"review"}`
}

test "a request has each part of the scale that was given" {
  (scale, fields): (Scale, Str) = each(
    (Scale { max_score: 10, step: 0.5 }, `,"max_score":10,"step":0.5}`),
    (Scale { max_score: 100 }, `,"max_score":100}`),
    (Scale { step: 0.001 }, `,"step":0.001}`),
  )
  var http = web.FakeHttp { replies: [web.reply(202)] }
  _ = ask_ann(edit http, scale)
  expect http.sent[0].body == ballot_json.replace("}", fields).bytes
}

test "a request carries a slip as `refused`" {
  var http = web.FakeHttp { replies: [web.reply(202)] }
  _ = ask_ann(edit http, Scale { step: 2 }, slip: 65)
  expect http.sent[0].body == ballot_json.replace("}", `,"step":2,"refused":65}`).bytes
}

test "a reply's ballot is the same whatever it says of the scale" {
  echoed =
    ballot_json.replace("}", each(`,"max_score":10,"step":0.5,"refused":65}`, `,"step":"any"}`))
  expect answer_to(web.reply(200, `{"ballot":` + echoed + `,"judge":"ann","score":7.5}`))
    == :replied(Reply { ballot, judge: "ann", score: 7.5 })
}

test "any other answer is a reason for having no score" {
  expect answer_to(web.reply(202)) == :no_score(:not_ready)
  expect answer_to(web.reply(503)) == :no_score(:bad_status(503))
  expect answer_to(web.reply(200, each("", "7.5", `{"judge":"ann","score":7.5}`)))
    == :no_score(:unreadable)
  expect answer_to(:timed_out) == :no_score(:no_answer)
  expect answer_to(:not_sent(each(:peer_closed, :timed_out))) is :no_score(:unreachable(_))
}

test "a reply that time cut short is late, and one that broke off is unreadable" {
  expect answer_to(:truncated(200, each(:timed_out, :stalled, :out_of_time)))
    == :no_score(:no_answer)
  expect answer_to(:truncated(200, each(:ended_early, :bad_framing))) == :no_score(:unreadable)
}

test "a response that's too large in anything but its body is unreadable, whatever its status" {
  expect answer_to(:too_large(each(200, 202, 503), each(:headers, :memory)))
    == :no_score(:unreadable)
}

type Status = u16 where 200 <= it <= 599
type BodySize = Int where 100 <= it <= 200_000

test "only a 200 of at most 65,536 bytes holds a reply, and any other status speaks for itself" (
  drawn_status: Status,
  drawn_size: BodySize,
) {
  body = `{"ballot":` + ballot_json + `,"judge":"ann","score":7.5}`
  for status in [200, 202, drawn_status] {
    for size in [65_536, 65_537, drawn_size] {
      expect answer_to(web.reply(status, body + " ".repeat(size - body.size))) == match status {
        200 if size <= 65_536 => :replied(Reply { ballot, judge: "ann", score: 7.5 })
        200 => :no_score(:unreadable)
        202 => :no_score(:not_ready)
        else => :no_score(:bad_status(status))
      }
    }
  }
}
