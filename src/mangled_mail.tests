// Damages the mail around logs, and checks that no log is lost without a word.
import codec
import ./monitor {
  base64_part, email, forward, good_log, good_part, mailbox, read_inbox, uuencoded_line,
}

type Encoding = base64 | quoted_printable | uuencode | binary
type Wrapper = multipart | forwarded

// How a log is mailed. With `is_pasted`, it's in text and has no headers of its own.
data Packing { encoding: Encoding, is_pasted: Bool, wrappers: Wrappers }
type Wrappers = List<Wrapper> where it.size <= 2

type Slip = drop_line | join_next_line | add_blank_line | add_prefix

// Stands for the line that holds a log, which no slip touches.
const placeholder = "LOG"

fn Encoding.line(self) -> List<u8> {
  match self {
    :base64 => codec.base64(good_log()).bytes
    :quoted_printable => concat(["SLOG", good_log()[4..].map(b => "={b.hex(2)}").join(""), "="])
    :uuencode => uuencoded_line(good_log())
    :binary => good_log()
  }
}

fn Packing.message(self, id: Str) -> Text {
  line = "{placeholder} {id}\n"
  body = if @encoding is :uuencode { "begin 644 a.slog\n{line}`\nend\n" } else { line }
  var text = if @is_pasted {
    "Subject: readings\n\nHere they are.\n{body}"
  } else {
    name = @encoding.name.replace("_", "-")
    "Content-Type: application/octet-stream\nContent-Transfer-Encoding: {name}\n\n{body}"
  }

  for depth, wrapper in @wrappers {
    text = match wrapper {
      :multipart => email("{id}{depth}", [text])
      :forwarded => forward(text)
    }
  }

  text
}

fn Slip.apply(self, line: Str) -> Text {
  match self {
    :drop_line => ""
    :join_next_line => line
    :add_blank_line => "\n{line}\n"
    :add_prefix => "\u{feff}{line}\n"
  }
}

// Replaces each placeholder with its log, which needn't be text.
fn with_logs(text: Str, a: Encoding, b: Encoding) -> List<u8> {
  text.bytes.replace("{placeholder} a", a.line()).replace("{placeholder} b", b.line())
}

fn expect_used_or_reported(file: [u8], log_count: Int) {
  inbox = read_inbox(file)
  expect inbox.uploads.size == log_count or inbox.notices.any(one => one.is_damage())
}

test "with no slip, an attached log is used" (encoding: Encoding, outer: Wrapper) {
  attached = Packing { encoding, is_pasted: false, wrappers: [:multipart, outer] }
  pasted = Packing { encoding: :uuencode, is_pasted: true, wrappers: [outer] }
  text = mailbox([attached.message("a"), pasted.message("b")])
  inbox = read_inbox(with_logs(text, encoding, :uuencode))
  expect inbox.uploads.size == 2 and inbox.notices == []
}

test "after any slip in any line, each log is used or damage is reported" (a: Packing, b: Packing) {
  lines = mailbox([a.message("a"), b.message("b")]).lines()
  for slipped in 1..lines.size {
    if lines[slipped].starts_with(placeholder) { continue }
    for slip in Slip.all {
      var text = ""
      for index, line in lines {
        text.add(if index == slipped { slip.apply(line) } else { "{line}\n" })
      }

      expect_used_or_reported(with_logs(text, a.encoding, b.encoding), 2)
    }
  }
}

test "a log in encoded text is used or reported" (encoding: Encoding) {
  text = concat(["Here they are.\n", encoding.line(), "\n"])
  (charset, bytes) = each(("utf-8", text), ("utf-16le", text.flat_map(byte => concat([[byte, 0]]))))
  part = base64_part(bytes, "Content-Type: text/plain; charset={charset}\n")
  expect_used_or_reported(mailbox([email("a", [good_part("a.slog"), part])]), 2)
}
