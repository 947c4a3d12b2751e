// Compares the whole program with a slow model of the spec, on small and crowded mailboxes.
import random
import server/scenarios { CommandResult }
import ./command { run_on }
import ./monitor { Recording, attachment, email, mailbox }

type Device = fan | pump
type Second = Int where 0 <= it <= 9
type Value = Int where -1 <= it <= 0
type Samples = List<(Second, Value, Value)> where it.size <= 4
type Message = List<Sent> where it.size <= 3
type Mailbox = List<Message> where it.size <= 8

table Layout | channels: List<Text> {
  one        | ["a"]
  both       | ["a", "b"]
  swapped    | ["b", "a"]
}

// At the slowest pace, a silence of three seconds is just short of a gap.
table Pace | interval: Int {
  fast     | 500
  medium   | 1000
  slow     | 2000
}

// Both kinds come after the last sample, so a decoder has read every reading by then.
table Damage   | reason: Str {
  cut_short    | "it's truncated"
  bad_checksum | "its checksum doesn't match"
}

// One attachment.
data Sent { device: Device, layout: Layout, pace: Pace, samples: Samples, damage: Damage? }

// The model counts time in half seconds, and every window, period and interval is made of those.
const tick = 500
const all_ticks = 20

type Tick = Int where 0 <= it <= all_ticks
type Ticks = Int where 1 <= it <= 7
type Channel = a | b
type Stat = mean | min | max
type Devices = List<Device> where it.size <= 3
type Channels = List<Channel> where it.size <= 3

type Form = usual | plain

// The command line's options. `stat` is only given with `every`.
data Asked {
  devices: Devices = [],
  channels: Channels = [],
  from: Tick? = none,
  to: Tick? = none,
  every: Ticks? = none,
  stat: Stat? = none,
  from_form: Form = :usual,
  to_form: Form = :usual,
  column_form: Form = :usual,
}

fn Asked.options(self) -> Text {
  var words = @devices.map(name => "--device {name}") + @channels.map(name => "--channel {name}")
  if @from is some(at) { words.push("--from '{tick_stamp(at, @from_form)}'") }
  if @to is some(at) { words.push("--to '{tick_stamp(at, @to_form)}'") }
  if @column_form is :plain { words.push("--plain-times") }
  if @every is some(length) {
    words.push("--every {length * tick}ms")
    if @stat is some(stat) { words.push("--stat {stat}") }
  }

  words.join(" ")
}

fn Asked.has_series(self, device: Str, channel: Str) -> Bool {
  (@devices.is_empty() or @devices.any(one => one.name == device))
    and (@channels.is_empty() or @channels.any(one => one.name == channel))
}

fn Asked.has_tick(self, at: Int) -> Bool { (@from else 0) <= at < (@to else all_ticks) }

// Which attachment of which message. Both count from 1.
data Place { message: Int, attachment: Int }

Place is Ordered

// One reading in a log that isn't damaged.
data Fact { place: Place, device: Text, interval: Int, channel: Text, second: Int, value: Int }

fn Sent.recording(self) -> Recording {
  samples = @samples.sorted_by(sample => sample.0).map(((second, first, other)) => {
    values: List<Int> = [first, other]
    (1000 * second, copy values[..@layout.channels.size])
  })

  Recording { device: @device.name, interval: @pace.interval, channels: @layout.channels, samples }
}

fn Sent.bytes(self) -> List<u8> {
  var bytes = @recording().encode()
  last = bytes.size - 1
  if @damage is :cut_short { bytes.truncate(last) }
  if @damage is :bad_checksum { bytes[last] ^= 1 }
  bytes
}

fn mbox_of(messages: Mailbox) -> Text {
  mailbox(List.filled_by(messages.size, m => {
    logs = messages[m]
    email("m{m + 1}", List.filled_by(logs.size, i => attachment("{i + 1}.slog", logs[i].bytes())))
  }))
}

fn Sent.facts(self, place: Place) -> List<Fact> {
  var facts = List<Fact>()
  (device, interval) = (@device.name, @pace.interval)
  for (time, values) in @recording().samples {
    for i, channel in @layout.channels {
      facts.push(Fact { place, device, interval, channel, second: time / 1000, value: values[i] })
    }
  }

  facts
}

fn stamp(second: Int) -> Text { "1970-01-01T00:00:0{second}.000Z" }

fn tick_stamp(at: Int, form: Form) -> Text {
  second = (at / 2).zero_pad(2)
  match form {
    :usual => "1970-01-01T00:00:{second}.{at % 2 * 5}00Z"
    :plain if at % 2 == 0 => "1970-01-01 00:00:{second}"
    :plain => "1970-01-01 00:00:{second}.500"
  }
}

fn label(message: Int) -> Text { "message {message} <m{message}@site>" }

fn source(place: Place) -> Text { "{place.attachment}.slog in {label(place.message)}" }

// A gap or an overlap, and the rest of its line after the channels. `ticks` are the moments that
// the overlap has, or that the gap is missing.
data Finding { kind: Text, start: Int, is_inside: Bool, rest: Text, ticks: List<Int> }

fn ticks_where(is_wanted: fn(Int) -> Bool) -> List<Int> {
  List.filled_by(all_ticks, at => at).filter(at => is_wanted(at))
}

fn missing(start: Int, end: Int, interval: Int) -> List<Int> {
  ticks_where(at => 1000 * start + interval <= at * tick < 1000 * end)
}

fn period(start: Int, end: Int) -> Text { "from {stamp(start)} to {stamp(end)} ({end - start}s)" }

fn finding(kind: Str, start: Int, end: Int, earlier: Place, later: Place, ticks: [Int]) -> Finding {
  rest = "{period(start, end)}, between {source(earlier)} and {source(later)}"
  Finding { kind, start, is_inside: false, rest, ticks }
}

// Returns the gaps inside the logs of one series, whose facts are in the mailbox's order.
fn findings_inside(facts: [Fact]) -> List<Finding> {
  var found = List<Finding>()
  for start in 0..10 {
    if not facts.any(fact => fact.second == start) { continue }
    end = facts.map(fact => fact.second).filter(second => second > start).min() else continue
    earlier = facts.sorted_by(fact => fact.interval).first_where(fact => {
      fact.second <= start
        and facts.any(later => later.place == fact.place and later.second >= end)
        and F64(end - start) > 1.5 * F64(fact.interval) / 1000.0
    }) else continue

    rest = "{period(start, end)}, inside {source(earlier.place)}"
    ticks = missing(start, end, earlier.interval)
    found.push(Finding { kind: "gap", start, is_inside: true, rest, ticks })
  }

  found
}

// Returns the overlaps between the stretches of one series, and the gaps between its uploads.
fn findings(facts: [Fact]) -> List<Finding> {
  logs = facts.group_by(fact => fact.place).values()
  var stretches = List<List<Fact>>()
  for log in logs {
    for i, fact in log {
      if i == 0 or F64(fact.second - log[i - 1].second) > 1.5 * F64(fact.interval) / 1000.0 {
        stretches.push([])
      }

      stretches[stretches.size - 1].push(fact)
    }
  }

  findings_between(stretches).filter(one => one.kind == "overlap")
    + findings_between(logs).filter(one => one.kind == "gap")
}

fn findings_between(runs: [List<Fact>]) -> List<Finding> {
  var found = List<Finding>()
  var spans =
    runs.map(own => (own[0].second, own[0].place, own[own.size - 1].second, own[0].interval))

  spans.sort_by(((first, place, _, interval)) => (first, -interval, place))
  for i, (first, later, last, _) in spans {
    (_, earlier, reach, interval) = spans[..i].sorted_by(span => span.2).last() else continue
    if first <= reach {
      shared = ticks_where(at => 2 * first <= at <= 2 * min(last, reach))
      found.push(finding("overlap", first, min(last, reach), earlier, later, shared))
    }

    if F64(first - reach) > 1.5 * F64(interval) / 1000.0 {
      found.push(finding("gap", reach, first, earlier, later, missing(reach, first, interval)))
    }
  }

  found
}

// What a chosen series has at each tick in the window.
data Track {
  heading: Text,
  values: Map<Int, Int> = Map(),
  conflicts: List<Int> = [],
  missing: List<Int> = [],
}

fn Track.cell(self, ticks: [Int], stat: Stat) -> Text {
  values = ticks.filter(at => @values.has(at)).map(at => @values[at]).sorted()
  if values.is_empty() { return "" }
  match stat {
    :min => "{values[0]}"
    :max => "{values[values.size - 1]}"
    // With ten readings at most, no mean is near a half, or rounds to -0.
    :mean => "{(1000.0 * F64(values.sum()) / F64(values.size)).round() / 1000.0}"
  }
}

fn expected_table(tracks: [Track], length: Int, stat: Stat, form: Form) -> Text {
  sampled = tracks.flat_map(track => track.values.keys() + track.conflicts).map(at => at / length)
  var rows = List<List<Int>>()
  for number in (sampled.min() else 1)..=(sampled.max() else 0) {
    if sampled.has(number) or sampled.has(number - 1) { rows.push([]) }
    rows[rows.size - 1].append(ticks_where(at => at / length == number))
  }

  var text = "time,{tracks.map(track => "{track.heading},").join("")}incomplete\n"
  for ticks in rows {
    cells = tracks.map(track => "{track.cell(ticks, stat)},").join("")
    flawed =
      tracks.filter(track => ticks.any(at => track.conflicts.has(at) or track.missing.has(at)))
    time = tick_stamp(ticks[0], form)
    text.add("{time},{cells}{flawed.map(track => track.heading).join(" and ")}\n")
  }

  text
}

fn not_found_lines(facts: [Fact], asked: Asked) -> List<Text> {
  var found = List<Text>()
  for device in asked.devices {
    if facts.all(fact => fact.device != device.name) {
      found.push_unique("not found: device {device}\n")
    }
  }

  for channel in asked.channels {
    if facts.all(fact => fact.channel != channel.name) {
      found.push_unique("not found: channel {channel}\n")
    }
  }

  found
}

fn expected_result(messages: Mailbox, asked: Asked) -> CommandResult {
  var result = CommandResult { stdout: "device,channel,time,value\n" }, facts = List<Fact>()
  for m, logs in messages {
    if logs.is_empty() { result.stderr.add("no attachment: {label(m + 1)}\n") }
    for i, sent in logs {
      place = Place { message: m + 1, attachment: i + 1 }
      if sent.damage is some(damage) {
        checksum_at = sent.recording().encode().size - 4
        reason = "{damage.reason} (at byte {checksum_at})"
        result.stderr.add("undecodable: {source(place)}: {reason}\n")
        result.exit_code = 1
      } else {
        facts.append(sent.facts(place))
      }
    }
  }

  var tracks = List<Track>()
  for device in ["fan", "pump"] {
    var seams = Map<Finding, List<Text>>(), conflicts = ""
    for channel in ["a", "b"] {
      own = facts.filter(fact => fact.device == device and fact.channel == channel)
      if own.is_empty() or not asked.has_series(device, channel) { continue }

      var track = Track { heading: "{device} [{channel}]" }
      for seam in findings(own) + findings_inside(own) {
        inside = seam.ticks.filter(at => asked.has_tick(at))
        if inside.is_empty() { continue }
        if seam.kind == "gap" { track.missing.append(inside) }
        seams.get_or_insert(seam, []).push(channel)
      }

      for second in 0..10 {
        copies = own.filter(fact => fact.second == second and asked.has_tick(2 * second))
        first = copies.first() else continue
        if copies.all(fact => fact.value == first.value) {
          time = tick_stamp(2 * second, asked.column_form)
          result.stdout.add("{device},{channel},{time},{first.value}\n")
          track.values[2 * second] = first.value
        } else {
          values = copies.map(fact => "{fact.value} from {source(fact.place)}").join("; ")
          conflicts.add("conflict: {device} [{channel}] at {stamp(second)}: {values}\n")
          track.conflicts.push(2 * second)
          result.exit_code = 1
        }
      }

      tracks.push(track)
    }

    in_order = seams.keys().sorted_by(seam => { (seam.start, seam.is_inside, copy seams[seam][0]) })

    for seam in in_order {
      result.stderr.add("{seam.kind}: {device} [{seams[seam].join(", ")}] {seam.rest}\n")
    }

    result.stderr.add(conflicts)
  }

  for line in not_found_lines(facts, asked) {
    result.stderr.add(line)
    result.exit_code = 1
  }

  if asked.every is some(length) {
    result.stdout = expected_table(tracks, length, asked.stat else :mean, asked.column_form)
  }

  result
}

fn expect_match(messages: Mailbox, asked: Asked = Asked {}) {
  result = run_on(mbox_of(messages), asked.options())
  if asked.from is some(start) and asked.to is some(end) and start >= end {
    expect result.exit_code == 2 and result.stdout == ""
  } else {
    expect result == expected_result(messages, asked)
  }
}

test "the CSV, the report and the exit code match the model" (messages: Mailbox) with scenarios {
  expect_match(messages)
}

// Most generated mailboxes have a lot of damage, which leaves few logs to compare.
fn undamaged(messages: Mailbox) -> Mailbox {
  messages.map(logs => logs.map(sent => Sent { ..sent, damage: none }))
}

test "so do those of a mailbox with no damage" (messages: Mailbox) with scenarios {
  expect_match(undamaged(messages))
  expect_match(undamaged(messages), Asked { column_form: :plain })
}

test "so do those of any options" (messages: Mailbox, asked: Asked) with scenarios {
  expect_match(messages, asked)
}

// Most generated options leave little to compare too.
test "so does a table of a wide window" (
  messages: Mailbox,
  start: Ticks,
  width: Ticks,
  length: Ticks,
  stat: Stat,
  form: Form,
) with scenarios {
  expect_match(undamaged(messages), Asked { every: length, stat })
  expect_match(undamaged(messages), Asked {
    from: start,
    to: start + 6 + width,
    every: length,
    stat,
    from_form: form,
    column_form: form,
  })
}

// Returns the table, and the gaps' lines without the logs that they name.
fn table_and_gaps(messages: Mailbox, asked: Asked) -> (Text, List<Text>) {
  result = run_on(mbox_of(messages), asked.options())
  gaps = result.stderr.lines().filter(line => line.starts_with("gap: "))
  (result.stdout, gaps.map(line => copy line.cut(')').0))
}

// This doesn't use the model, which would share any fault in the rules.
test "the mailbox's order never changes the table, or the gaps' spans" (
  messages: Mailbox,
  seed: Int,
  end: Tick,
  length: Ticks,
) with scenarios {
  // With one channel, the logs have more in common, and no two gaps can share a line.
  logs = undamaged(messages).flat_map(logs => logs.map(sent => Sent { ..sent, layout: :one }))
  var rng = random.new(seed), shuffled = copy logs
  rng.shuffle(edit shuffled)

  asked = Asked { to: end, every: length }
  expect table_and_gaps(in_messages(shuffled), asked) == table_and_gaps(in_messages(logs), asked)
}

fn in_messages(logs: [Sent]) -> Mailbox { logs.chunks(3).map(chunk => copy chunk) }
