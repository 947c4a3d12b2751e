// A fake monitor, which writes the logs and the mail that the tests read. command.tests has the
// helpers that run main.
import codec
import crc
import leb128
import ./inbox { Inbox }

// What a monitor recorded. Each sample is its time in milliseconds, and a value for each channel.
pub data Recording {
  device: Text = "pump",
  interval: Int = 1000,
  channels: List<Text> = ["temp"],
  samples: List<(Int, List<Int>)>,
}

pub const minute = 60_000
pub const eight_o_clock = 1_799_308_800_000  // on 2027-01-07
pub const temp_and_volts: List<Text> = ["temp", "volts"]

// Returns a log whose samples are each its minutes past eight, and a reading for each channel.
pub fn log_of(
  device: Str,
  samples: List<(Int, List<Int>)>,
  channels: List<Text> = ["temp"],
  interval: Int = minute,
) -> Recording {
  timed = samples.map(((m, values)) => (eight_o_clock + m * minute, values))
  Recording { device, interval, channels, samples: timed }
}

// Returns a log with samples at these minutes past eight. Each reading is 20 more than its minute.
pub fn log_at(
  minutes: [Int],
  channels: List<Text> = ["temp"],
  interval: Int = minute,
) -> Recording {
  log_of("pump-7", minutes.map(m => (m, channels.map(_ => 20 + m))), channels, interval)
}

// Returns a log's bytes, for a test in which its readings don't matter.
pub fn good_log(device: Str = "pump") -> List<u8> {
  Recording { device, samples: [(0, [7])] }.encode()
}

pub fn Recording.encode(self) -> List<u8> {
  var out = concat(["SLOG", [1]]), previous = @samples.first()?.0 else 0
  put_name(edit out, @device)
  leb128.put(edit out, u64(@interval))
  leb128.put(edit out, u64(previous))
  leb128.put(edit out, u64(@channels.size))
  for name in @channels { put_name(edit out, name) }

  leb128.put(edit out, u64(@samples.size))
  for (time, values) in @samples {
    leb128.put(edit out, u64(time - previous))
    for value in values { leb128.put_zigzag(edit out, value) }
    previous = time
  }

  out.put_le32(crc.crc32(0, out))
  out
}

fn put_name(edit out: List<u8>, name: Str) {
  leb128.put(edit out, u64(name.size))
  out.extend(name)
}

// Returns a MIME part that has no file name, and no content type unless `headers` has one.
pub fn base64_part(bytes: [u8], headers: Str = "") -> Text {
  "{headers}Content-Transfer-Encoding: base64\n\n{codec.base64(bytes)}\n"
}

// Returns a MIME part that holds a file.
pub fn attachment(name: Str, bytes: [u8]) -> Text {
  base64_part(bytes, "Content-Type: application/octet-stream; name=\"{name}\"\n")
}

pub fn Recording.attached(self, name: Str) -> Text { attachment(name, @encode()) }

pub fn good_part(name: Str) -> Text { attachment(name, good_log()) }

pub fn uuencoded_line(bytes: [u8]) -> List<u8> {
  digits = "ABCDEFGHIJKLMNOPQRSTUVWXYZabcdefghijklmnopqrstuvwxyz0123456789+/"
  concat([
    [u8(32 + bytes.size)],
    codec.base64(bytes).bytes.map(c => u8(32 + (digits.find(c) else 0))),
  ])
}

// Returns lines of plain text that hold a file of up to 45 bytes.
pub fn uuencoded(name: Str, bytes: [u8]) -> Text {
  "begin 644 {name}\n{uuencoded_line(bytes).utf8_lossy().replace(" ", "`")}\n`\nend\n"
}

// Returns a message with the Message-ID `<id@site>`, a line of text and these parts. Its boundary
// is made from `id` too, unless one is given.
pub fn email(id: Str, parts: [Text], boundary: Str? = none) -> Text {
  mark = "={boundary else id}="
  var text = "Message-ID: <{id}@site>\nContent-Type: multipart/mixed; boundary=\"{mark}\"\n\n"
  text.add("--{mark}\n\nHere are my readings.\n")
  for part in parts { text.add("--{mark}\n{part}") }
  text + "--{mark}--\n"
}

// Returns an email without its closing boundary.
pub fn unclosed(message: Str) -> Text { message.trim_end().cut_last('\n').0 + "\n" }

// Returns a MIME part that holds another message.
pub fn forward(message: Str) -> Text { "Content-Type: message/rfc822\n\n{message}" }

pub fn base64_forward(message: Str) -> Text {
  base64_part(message, "Content-Type: message/rfc822\n")
}

// Returns a message whose one attachment is `id.slog`.
pub fn Recording.mailed(self, id: Str) -> Text { email(id, [@attached("{id}.slog")]) }

// Returns an mbox file of these messages.
pub fn mailbox(messages: [Text]) -> Text {
  messages.map(text => "From monitor@site Thu Jan  7 08:00:00 2027\n{text}\n").join("")
}

// Returns an mbox file with a message for each log. They're called a.slog, b.slog and so on.
pub fn mailbox_of(logs: [Recording]) -> Text {
  mailbox(List.filled_by(logs.size, i => logs[i].mailed("abcd"[i..i + 1])))
}

pub fn read_inbox(file: [u8]) -> Inbox {
  var unread: List<u8>? = copy file
  Inbox.read(() => unread.take())
}

pub fn inbox_of(messages: [Text]) -> Inbox { read_inbox(mailbox(messages)) }

pub fn devices(inbox: Inbox) -> List<Text> { inbox.uploads.map(upload => upload.log.device) }

pub fn sources(inbox: Inbox) -> List<Text> { inbox.uploads.map(upload => upload.source) }
