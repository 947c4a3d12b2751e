// Compares the whole program with a slow model of the spec, on small and crowded mailboxes.
import server/scenarios { CommandResult, run_command }
import ./main
import ./monitor { Recording, attachment, email, mailbox }

type Device = fan | pump
type Second = Int where 0 <= it <= 9
type Value = Int where -1 <= it <= 0
type Samples = List<(Second, Value, Value)> where it.size <= 4
type Message = List<Sent> where it.size <= 3
type Mailbox = List<Message> where it.size <= 8

table Layout | channels: List<Text> {
  one        | ["a"]
  both       | ["a", "b"]
  swapped    | ["b", "a"]
}

// At the slowest pace, a silence of three seconds is just short of a gap.
table Pace | interval: Int {
  fast     | 500
  medium   | 1000
  slow     | 2000
}

// Both kinds come after the last sample, so a decoder has read every reading by then.
table Damage   | reason: Str {
  cut_short    | "it's truncated"
  bad_checksum | "its checksum doesn't match"
}

// One attachment.
data Sent { device: Device, layout: Layout, pace: Pace, samples: Samples, damage: Damage? }

// Which attachment of which message. Both count from 1.
data Place { message: Int, attachment: Int }

Place is Ordered

// One reading in a log that isn't damaged.
data Fact { place: Place, device: Text, interval: Int, channel: Text, second: Int, value: Int }

fn Sent.recording(self) -> Recording {
  samples = @samples.sorted_by(sample => sample.0).map(((second, first, other)) => {
    values: List<Int> = [first, other]
    (1000 * second, copy values[..@layout.channels.size])
  })

  Recording { device: @device.name, interval: @pace.interval, channels: @layout.channels, samples }
}

fn Sent.bytes(self) -> List<u8> {
  var bytes = @recording().encode()
  last = bytes.size - 1
  if @damage is :cut_short { bytes.truncate(last) }
  if @damage is :bad_checksum { bytes[last] ^= 1 }
  bytes
}

fn mbox_of(messages: Mailbox) -> Text {
  mailbox(List.filled_by(messages.size, m => {
    logs = messages[m]
    email("m{m + 1}", List.filled_by(logs.size, i => attachment("{i + 1}.slog", logs[i].bytes())))
  }))
}

fn Sent.facts(self, place: Place) -> List<Fact> {
  var facts = List<Fact>()
  (device, interval) = (@device.name, @pace.interval)
  for (time, values) in @recording().samples {
    for i, channel in @layout.channels {
      facts.push(Fact { place, device, interval, channel, second: time / 1000, value: values[i] })
    }
  }

  facts
}

fn stamp(second: Int) -> Text { "1970-01-01T00:00:0{second}.000Z" }

fn label(message: Int) -> Text { "message {message} <m{message}@site>" }

fn source(place: Place) -> Text { "{place.attachment}.slog in {label(place.message)}" }

// A gap or an overlap, and the rest of its line after the channels.
data Finding { kind: Text, start: Int, is_inside: Bool, rest: Text }

fn period(start: Int, end: Int) -> Text { "from {stamp(start)} to {stamp(end)} ({end - start}s)" }

fn finding(kind: Str, start: Int, end: Int, earlier: Place, later: Place) -> Finding {
  rest = "{period(start, end)}, between {source(earlier)} and {source(later)}"
  Finding { kind, start, is_inside: false, rest }
}

// Returns the gaps inside the logs of one series, whose facts are in the mailbox's order.
fn findings_inside(facts: [Fact]) -> List<Finding> {
  var found = List<Finding>()
  for start in 0..10 {
    if not facts.any(fact => fact.second == start) { continue }
    end = facts.map(fact => fact.second).filter(second => second > start).min() else continue
    earlier = facts.first_where(fact => {
      fact.second <= start
        and facts.any(later => later.place == fact.place and later.second >= end)
        and F64(end - start) > 1.5 * F64(fact.interval) / 1000.0
    }) else continue

    rest = "{period(start, end)}, inside {source(earlier.place)}"
    found.push(Finding { kind: "gap", start, is_inside: true, rest })
  }

  found
}

// Returns the gaps and overlaps between the uploads of one series.
fn findings(facts: [Fact]) -> List<Finding> {
  var spans = List<(Int, Place, Int, Int)>(), found = List<Finding>()
  for place, own in facts.group_by(fact => fact.place) {
    spans.push((own[0].second, place, own[own.size - 1].second, own[0].interval))
  }

  spans.sort_by(((first, place, _, interval)) => (first, -interval, place))
  for i, (first, later, last, _) in spans {
    (_, earlier, reach, interval) = spans[..i].sorted_by(span => span.2).last() else continue
    if first <= reach {
      found.push(finding("overlap", first, min(last, reach), earlier, later))
    }

    if F64(first - reach) > 1.5 * F64(interval) / 1000.0 {
      found.push(finding("gap", reach, first, earlier, later))
    }
  }

  found
}

fn expected_result(messages: Mailbox) -> CommandResult {
  var result = CommandResult { stdout: "device,channel,time,value\n" }, facts = List<Fact>()
  for m, logs in messages {
    if logs.is_empty() { result.stderr.add("no attachment: {label(m + 1)}\n") }
    for i, sent in logs {
      place = Place { message: m + 1, attachment: i + 1 }
      if sent.damage is some(damage) {
        checksum_at = sent.recording().encode().size - 4
        reason = "{damage.reason} (at byte {checksum_at})"
        result.stderr.add("undecodable: {source(place)}: {reason}\n")
        result.exit_code = 1
      } else {
        facts.append(sent.facts(place))
      }
    }
  }

  for device in ["fan", "pump"] {
    var seams = Map<Finding, List<Text>>(), conflicts = ""
    for channel in ["a", "b"] {
      own = facts.filter(fact => fact.device == device and fact.channel == channel)
      for seam in findings(own) + findings_inside(own) {
        seams.get_or_insert(seam, []).push(channel)
      }

      for second in 0..10 {
        copies = own.filter(fact => fact.second == second)
        first = copies.first() else continue
        if copies.all(fact => fact.value == first.value) {
          result.stdout.add("{device},{channel},{stamp(second)},{first.value}\n")
        } else {
          values = copies.map(fact => "{fact.value} from {source(fact.place)}").join("; ")
          conflicts.add("conflict: {device} [{channel}] at {stamp(second)}: {values}\n")
          result.exit_code = 1
        }
      }
    }

    in_order = seams.keys().sorted_by(seam => { (seam.start, seam.is_inside, copy seams[seam][0]) })

    for seam in in_order {
      result.stderr.add("{seam.kind}: {device} [{seams[seam].join(", ")}] {seam.rest}\n")
    }

    result.stderr.add(conflicts)
  }

  result
}

fn expect_match(messages: Mailbox) {
  scenarios.run(main.main, autostart: false, () => {
    expect run_command("-", input: mbox_of(messages)) == expected_result(messages)
  })
}

test "the CSV, the report and the exit code match the model" (messages: Mailbox) with scenarios {
  expect_match(messages)
}

// Most generated mailboxes have a lot of damage, which leaves few logs to compare.
test "so do those of a mailbox with no damage" (messages: Mailbox) with scenarios {
  expect_match(messages.map(logs => logs.map(sent => Sent { ..sent, damage: none })))
}
