// Decodes one binary log. README.md gives the layout.
must not panic

import crc
import leb128
import time
import ./varint

// Milliseconds, as a length of time or since 1970 in UTC. RFC 3339 can't write a later time.
pub type Millis = Int where 0 <= it <= time.max_millis

// `values` has one reading for each of its log's times.
pub data Channel { name: Text, values: List<Int> }

// `interval` is how often the monitor was set to take a sample.
pub type SensorLog {
  pub readonly device: Text,
  pub readonly interval: Millis,
  pub readonly times: List<Millis>,
  pub readonly channels: List<Channel>,
}
  claim @times.sorted((a, b) => a < b)
  claim every channel in @channels { channel.values.size == @times.size }
  claim @channels.all_distinct(channel => channel.name)

pub table Damage   | message: Str {
  not_a_log        | "it isn't a sensor log"
  unknown_version  | "its format version is unknown"
  truncated        | "it's truncated"
  non_minimal      | "a varint is non-minimal or has over 64 bits"
  bad_name         | "a name is empty or isn't printable UTF-8"
  repeated_channel | "two channels have the same name"
  bad_interval     | "the sampling interval is out of range"
  time_too_late    | "a timestamp is after the year 9999"
  bad_checksum     | "its checksum doesn't match"
  trailing_bytes   | "it goes on after its checksum"
}

// `offset` is where the field that couldn't be decoded begins.
pub data Error { damage: Damage, offset: Size }

const magic = "SLOG"
const version = 1

// Whether `bytes` begin as a log does, whatever follows.
pub fn has_signature(bytes: [u8]) -> Bool {
  bytes.starts_with(magic) and bytes.get(magic.size) == version
}

// Decodes a whole log, or fails at its first fault.
pub fn decode(bytes: [u8]) -> SensorLog {
  // A log is only accepted if it ends with the checksum of all its other bytes.
  claim if succeeds {
    bytes.size >= 4 and bytes.le32(bytes.size - 4) == crc.crc32(0, bytes[..bytes.size - 4])
  }

  if not bytes.starts_with(magic) { fail Error { damage: :not_a_log, offset: 0 } }
  var input = Input { bytes, field_start: 0, position: magic.size }
  if input.number() != version { fail input.error(:unknown_version) }

  device = input.name()
  interval = Millis.of(input.number()) else fail input.error(:bad_interval)
  if interval == 0 { fail input.error(:bad_interval) }

  var now = input.time_after(0), channels = input.channels(), times = List<Millis>()

  // The count may be damaged, so nothing is allocated until its samples have been read.
  for _ in 0..input.number() {
    invariant times.sorted((a, b) => a < b) and every earlier in times { earlier <= now }

    now = input.time_after(now)
    times.push(now)
    input.add_readings(edit channels)
  }

  input.finish()
  SensorLog { device, interval, times, channels }
}

// A log that has been read as far as `position`. The latest field began at `field_start`.
type Input { bytes: [u8], field_start: Size, position: Size } where position <= bytes.size

fn Input.error(self, damage: Damage) -> Error { Error { damage, offset: @field_start } }

fn Input.number(edit self) -> u64 {
  @field_start = @position
  decoded = varint.decode(@bytes[@position..]) catch error {
    fail @error(match error {
      :truncated => :truncated
      :non_minimal => :non_minimal
    })
  }

  @position += decoded.size
  decoded.value
}

// Reads a step in time, and returns where it leads from `previous`.
fn Input.time_after(edit self, previous: Millis) -> Millis {
  claim if succeeds { result >= previous }

  step = Millis.of(@number()) else fail @error(:time_too_late)
  Millis.of(previous + step) else fail @error(:time_too_late)
}

fn Input.name(edit self) -> Text {
  size = Size.of(@number()) else fail @error(:truncated)
  if size > @bytes.size - @position { fail @error(:truncated) }
  name: Text = @bytes[@position..@position + size].utf8() else fail @error(:bad_name)
  if name.is_empty() or name.chars.any(c => c.is_unsafe_to_print()) { fail @error(:bad_name) }

  @position += size
  name
}

// Reads the list of channels, which have no readings yet.
fn Input.channels(edit self) -> List<Channel> {
  claim if succeeds {
    every channel in result { channel.values.is_empty() }
  }

  claim if succeeds { result.all_distinct(channel => channel.name) }

  var names = Set<Text>()
  for _ in 0..@number() {
    name = @name()
    if names.has(name) { fail @error(:repeated_channel) }
    names.add(name)
  }

  names.map(name => Channel { name, values: [] })
}

// Reads one reading for each channel.
fn Input.add_readings(edit self, edit channels: [Channel]) {
  claim if succeeds {
    every i in 0..channels.size { channels[i].values.size == (old channels)[i].values.size + 1 }
  }

  claim every i in 0..channels.size { channels[i].name == (old channels)[i].name }

  for edit channel in channels { channel.values.push(leb128.from_zigzag(@number())) }
}

// Reads the checksum, which has to be the last field.
fn Input.finish(edit self) {
  @field_start = @position
  checksum = @bytes.le32(@position) else fail @error(:truncated)
  if checksum != crc.crc32(0, @bytes[..@position]) { fail @error(:bad_checksum) }

  end = @position + 4
  if end < @bytes.size { fail Error { damage: :trailing_bytes, offset: end } }
}
