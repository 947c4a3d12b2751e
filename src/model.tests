// Compares the whole program with a slow model of the spec, on small and crowded mailboxes.
import server/scenarios { CommandResult, run_command }
import ./main
import ./monitor { Recording, mailbox }

type Device = fan | pump
type Second = Int where 0 <= it <= 9
type Value = Int where -1 <= it <= 0
type Samples = List<(Second, Value, Value)> where 1 <= it.size <= 4
type Mailbox = List<Sent> where it.size <= 8

table Layout | channels: List<Text> {
  one        | ["a"]
  both       | ["a", "b"]
  swapped    | ["b", "a"]
}

// One message. Its monitor samples every second.
data Sent { device: Device, layout: Layout, samples: Samples }

// One reading in the message numbered `message`.
data Fact { message: Int, device: Text, channel: Text, second: Int, value: Int }

fn Sent.recording(self) -> Recording {
  samples = @samples.sorted_by(sample => sample.0).map(((second, first, other)) => {
    values: List<Int> = [first, other]
    (1000 * second, copy values[..@layout.channels.size])
  })

  Recording { device: @device.name, channels: @layout.channels, samples }
}

fn facts_of(recordings: [Recording]) -> List<Fact> {
  var facts = List<Fact>()
  for index, recording in recordings {
    for (time, values) in recording.samples {
      for i, channel in recording.channels {
        (device, second) = (recording.device, time / 1000)
        facts.push(Fact { message: index + 1, device, channel, second, value: values[i] })
      }
    }
  }

  facts
}

fn stamp(second: Int) -> Text { "1970-01-01T00:00:0{second}.000Z" }

fn source(message: Int) -> Text { "m{message}.slog in message {message} <m{message}@site>" }

// A gap or an overlap, and the rest of its line after the channels.
data Finding { kind: Text, start: Int, rest: Text }

fn finding(kind: Str, start: Int, end: Int, earlier: Int, later: Int) -> Finding {
  rest = "from {stamp(start)} to {stamp(end)} ({end - start}s), "
    + "between {source(earlier)} and {source(later)}"
  Finding { kind, start, rest }
}

// Returns the gaps and overlaps in one series' facts.
fn findings(facts: [Fact]) -> List<Finding> {
  var spans = List<(Int, Int, Int)>(), found = List<Finding>()
  for message, own in facts.group_by(fact => fact.message) {
    spans.push((own[0].second, message, own[own.size - 1].second))
  }

  spans.sort()
  for i, (first, later, last) in spans {
    (_, earlier, reach) = spans[..i].sorted_by(span => span.2).last() else continue
    if first <= reach {
      found.push(finding("overlap", first, min(last, reach), earlier, later))
    }

    if first >= reach + 2 { found.push(finding("gap", reach, first, earlier, later)) }
  }

  found
}

fn expected_result(facts: [Fact]) -> CommandResult {
  var result = CommandResult { stdout: "device,channel,time,value\n" }
  for device in ["fan", "pump"] {
    var seams = Map<Finding, List<Text>>(), conflicts = ""
    for channel in ["a", "b"] {
      own = facts.filter(fact => fact.device == device and fact.channel == channel)
      for seam in findings(own) { seams.get_or_insert(seam, []).push(channel) }
      for second in 0..10 {
        copies = own.filter(fact => fact.second == second)
        first = copies.first() else continue
        if copies.all(fact => fact.value == first.value) {
          result.stdout.add("{device},{channel},{stamp(second)},{first.value}\n")
        } else {
          values = copies.map(fact => "{fact.value} from {source(fact.message)}").join("; ")
          conflicts.add("conflict: {device} [{channel}] at {stamp(second)}: {values}\n")
          result.exit_code = 1
        }
      }
    }

    for seam in seams.keys().sorted_by(seam => seam.start) {
      result.stderr.add("{seam.kind}: {device} [{seams[seam].join(", ")}] {seam.rest}\n")
    }

    result.stderr.add(conflicts)
  }

  result
}

test "the CSV, the report and the exit code match the model" (sent: Mailbox) with scenarios {
  recordings = sent.map(one => one.recording())
  input = mailbox(List.filled_by(sent.size, i => recordings[i].mailed("m{i + 1}")))
  scenarios.run(main.main, autostart: false, () => {
    expect run_command("-", input: input) == expected_result(facts_of(recordings))
  })
}
