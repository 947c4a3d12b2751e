// A fake monitor, which writes what the tests decode.
import codec
import crc
import leb128
import ./inbox { Inbox }

// What a monitor recorded. Each sample is its time in milliseconds, and a value for each channel.
pub data Recording {
  device: Text = "pump",
  interval: Int = 1000,
  channels: List<Text> = ["temp"],
  samples: List<(Int, List<Int>)>,
}

pub const minute = 60_000
pub const eight_o_clock = 1_799_308_800_000  // on 2027-01-07

// Returns a log with samples at these minutes past eight. Each reading is 20 more than its minute.
pub fn log_at(
  minutes: [Int],
  channels: List<Text> = ["temp"],
  interval: Int = minute,
) -> Recording {
  Recording { ..log_with(channels, minutes.map(m => (m, channels.map(_ => 20 + m)))), interval }
}

// Returns a log whose samples are each its minutes past eight, and a reading for each channel.
pub fn log_with(channels: List<Text>, samples: List<(Int, List<Int>)>) -> Recording {
  Recording {
    device: "pump-7",
    interval: minute,
    channels,
    samples: samples.map(((m, values)) => (eight_o_clock + m * minute, values)),
  }
}

pub fn Recording.encode(self) -> List<u8> {
  var out = concat(["SLOG", [1]]), previous = @samples.first()?.0 else 0
  put_name(edit out, @device)
  leb128.put(edit out, u64(@interval))
  leb128.put(edit out, u64(previous))
  leb128.put(edit out, u64(@channels.size))
  for name in @channels { put_name(edit out, name) }

  leb128.put(edit out, u64(@samples.size))
  for (time, values) in @samples {
    leb128.put(edit out, u64(time - previous))
    for value in values { leb128.put_zigzag(edit out, value) }
    previous = time
  }

  out.put_le32(crc.crc32(0, out))
  out
}

fn put_name(edit out: List<u8>, name: Str) {
  leb128.put(edit out, u64(name.size))
  out.extend(name)
}

// Returns a MIME part that holds a file.
pub fn attachment(name: Str, bytes: [u8]) -> Text {
  "Content-Type: application/octet-stream; name=\"{name}\"\n"
    + "Content-Transfer-Encoding: base64\n\n{codec.base64(bytes)}\n"
}

pub fn uuencoded_line(bytes: [u8]) -> List<u8> {
  digits = "ABCDEFGHIJKLMNOPQRSTUVWXYZabcdefghijklmnopqrstuvwxyz0123456789+/"
  concat([
    [u8(32 + bytes.size)],
    codec.base64(bytes).bytes.map(c => u8(32 + (digits.find(c) else 0))),
  ])
}

// Returns lines of plain text that hold a file of up to 45 bytes.
pub fn uuencoded(name: Str, bytes: [u8]) -> Text {
  "begin 644 {name}\n{uuencoded_line(bytes).utf8_lossy().replace(" ", "`")}\n`\nend\n"
}

// Returns a message with the Message-ID `<id@site>`, a line of text and these parts.
pub fn email(id: Str, parts: [Text]) -> Text {
  var text = "Message-ID: <{id}@site>\nContent-Type: multipart/mixed; boundary=\"={id}=\"\n\n"
  text.add("--={id}=\n\nHere are my readings.\n")
  for part in parts { text.add("--={id}=\n{part}") }
  text + "--={id}=--\n"
}

// Returns a MIME part that holds another message.
pub fn forward(message: Str) -> Text { "Content-Type: message/rfc822\n\n{message}" }

// Returns a message whose one attachment is `id.slog`.
pub fn Recording.mailed(self, id: Str) -> Text { email(id, [attachment("{id}.slog", @encode())]) }

// Returns an mbox file of these messages.
pub fn mailbox(messages: [Text]) -> Text {
  messages.map(text => "From monitor@site Thu Jan  7 08:00:00 2027\n{text}\n").join("")
}

// Returns an mbox file with a message for each log. They're called a.slog, b.slog and so on.
pub fn mailbox_of(logs: [Recording]) -> Text {
  mailbox(List.filled_by(logs.size, i => logs[i].mailed("abcd"[i..i + 1])))
}

pub fn read_inbox(file: [u8]) -> Inbox {
  var unread: List<u8>? = copy file
  Inbox.read(() => unread.take())
}
