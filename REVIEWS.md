# Reviews

All that's listed here has been dealt with. The two bugs and gaps 4, 5 and 8 are fixed, and the
owner has settled the other gaps as built. README.md and NOTES.md give today's rules.

## 2027-01-06, at ab32020: no bug found

Tried on the built program, with pretend devices on real sockets:
- 600 random contests of 3 to 13 judges, with ties, reviews, `--drop`, `--difficulty` and scores by
  hand, against a separate model in exact fractions. The average, points, listed scores, exit code
  and number of requests all matched.
- Odd numbers and names in `--score`, odd URLs and deadlines, and a panel's file that's cut short,
  has its judges twice, or comes through a link or a pipe.
- Replies that are stale, doubled, huge, endless or not HTTP, a connection that dies silently, a
  request that's held for 64 s, a correction just before the deadline, and an https host that stalls.
- A signal during a review, an ignored SIGHUP, and output streams that are closed or full.
- 3,000 devices (1.1 s), 500 over https (0.7 s), and 20,000 scores by hand (0.6 s).

Not tried: a slow name server, and a device that takes over 2 s to accept a connection.

### For the owner to decide

README.md or NOTES.md names each of these, so they aren't counted as bugs. Each was seen, with
`--max-spread 1.5`, and could hurt a user. The worst is first.

1. **A card can't be entered for a review.** Of four judges, three send 1, 3 and 7. The fourth's
   device is down, and has `--score d=9`. In the review the three all send 7. It waits out the
   deadline, and ends with no result (exit 1). By default a panel of three or four can't finish any
   review while a device is down. A larger one waits and goes without that judge, which is what the
   ticket complains of. Should there be a way to enter a review's card?
2. **When one score remains, no disagreement brings a review.** Five judges send 0, 2, 5, 9 and 10,
   with `--drop 2`. The result is 5, with "Spread 0" and exit 0. It's the same for three judges who
   send 0, 5 and 10. Should such a result carry a warning?
3. **Ctrl-Z can lose a score that came in time.** Four judges send 6, 7, 7.5 and 8, and a fifth sends
   7 at 0.6 s of a 2 s round. The command is suspended from 0.3 s to 2.5 s. It gives 7.25 in place
   of 7.167, with exit 0, and says that the fifth "didn't answer in time". Should that run count as
   interrupted?
4. **A judge may never hear that a score was refused.** With `--max-score 10 --deadline 20s`, a
   device answers its first request with 65 at 10 s, and leaves its second unanswered. The next
   isn't due before the deadline, so no request carries `refused`, and the result goes without that
   judge. Should an off-scale score always bring a new request at once?
5. **A slip can vanish from the report.** A judge sends 65 at 1 s of an 8 s round, with
   `--max-score 10`, and the device then holds its requests for a correction that never comes. The
   report says only "didn't answer in time". Should it mention the refused score too?
6. **An invisible character lets one name be seated twice.** A panel with "a", and "a" followed by a
   zero-width joiner, is accepted. Both count, and they look alike in the result. Should they be
   taken for the same name?
7. **On a huge panel, silent devices can shut out the rest.** With a hard limit of 128 open files,
   100 silent devices keep five others from giving the scores that they have at 4 s of a 6 s round.
   There's no result, and standard error gives the cause. Should such a panel be refused at the
   start?

## 2027-01-06, at 443d397: two bugs

This looked where the review above didn't. Tried on the built program:
- 200 random rounds of 0.5 to 12 s, whose seven devices poll, hold requests, time out near 3 s or
  serve one connection at a time, with slips and scores until 0.14 s before the deadline. None was
  lost.
- Replies that are chunked, have no length, follow a 1xx, end in a reset or are costly to read, and
  odd ways to write a score. A few of these over https too.
- A handshake of 2.5 s, an untrusted certificate, a device that accepts no connection for 7 s, and
  one https host for 11 judges that recovers 0.5 s before the deadline.
- Odd performances, URL paths, IPv6, repeated options and the encoding of the panel's file.
- 20 runs at once, a round of four minutes (no growth in memory or open files), signals to the whole
  process group, and a review whose notice is stuck.

Still not tried: a slow name server.

Each case below has `--max-spread 1.5`, and "the four" are judges who send 6, 7, 7.5 and 8.

### Bugs

1. **One device's large reply can lose the other judges' scores.**
   - Input: `--deadline 2s`, and five judges. The four hold their requests, and answer at 1.88 s.
     The fifth answers 200 at 1.84 s with a body of 16.5 MB, which in Python is
     `b'{' + b'"":0,' * 3300000 + b'"":0}'`.
   - Right: 7.25, from 4 of 5 judges, with exit 0. Rule 3 in NOTES.md says "No judge can hold up the
     others or keep the round open", and README.md says that a score that's entered at least 0.1 s
     before the deadline counts.
   - Seen, in five runs of five: exit 1 and "0 of 5 judges scored", with "didn't answer in time" for
     judges whose scores had been sent by 1.881 s. If the four answer at once, and a sixth judge
     sends 7 at 1.88 s, the result is 7.25 in place of 7.167, with exit 0.
   - It takes a hostile or badly broken device, and the timing may need moving on another machine.
     No score was lost with the same body under status 500, with a body of 1 MB, or when the four
     answered 0.3 s before the deadline.
2. **Over https, a valid score in a reply with no length never counts, and is called invalid.**
   - Input: `--deadline 2s`, the four, and a fifth judge who answers 7 at once. That device is like
     demo/judges.py without its `content-length` line, with its socket wrapped by Python's
     `ssl.SSLContext.wrap_socket`. `SSL_CERT_FILE` names the root of its certificate. So it sends
     200 and the whole reply, and closes without TLS's close_notify, as Python does by default.
   - Right: 7.167, from 5 of 5 judges. The device does all that README.md asks, NOTES.md allows
     https, and rule 3 says "A valid answer that's read before the deadline is never lost".
   - Seen: 7.25 with exit 0, and "no score (sent a reply that isn't a valid score)", after the device
     had sent its score 12 times. It counts over http, with a length, or with close_notify.
   - Strict HTTP lets a client take such a reply as cut short. But this one is a complete JSON
     object, and curl reads it without complaint. If the owner wants it refused, README.md and the
     report still don't say what's wrong with it.

### For the owner to decide

These follow from README.md or NOTES.md, and each was seen. They add to the seven above.

8. **A device that comes back late in a round may never be asked again.** With `--deadline 30s`, a
   fifth device takes connections but loses its requests until 23 s, and from then on would answer 7
   at once. It's asked at 0, 3.1, 9.2 and 21.6 s, and not in the last 8 s. The result is 7.25 in
   place of 7.167, with exit 0. Should a silent judge get one more request just before the deadline?
9. **A second Ctrl-C loses a finished result.** The four have scored, and standard output is a full
   pipe. After two Ctrl-Cs, 0.5 s apart, neither stream has the result or an explanation. Should the
   result go to standard error first?
