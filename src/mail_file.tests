import ./monitor { mailbox }

type ChunkSize = Int where 1 <= it <= 200
type Messages = List<Sample> where it.size <= 5

table Sample    | text: Str {
  plain         | "Subject: a\n\nText\n"
  empty         | ""
  no_empty_line | "Subject: a"
  quoted        | "Subject: a\n\n>From here\n"
  with_length   | "Content-Length: 12\n\nFrom a@site\n"
}

test "each message comes with its own bytes, however the file arrives" (
  messages: Messages,
  chunk_size: ChunkSize,
) {
  stored = messages.map(one => mailbox([one.text]).into_bytes())

  // A file may begin with empty lines.
  file = concat([each("", "\n\r\n"), stored.join([])])
  var position = 0, seen = List<(List<u8>, Bool)>()
  each_entry(
    () => {
      chunk = file[position..].first_items(chunk_size)
      position += chunk.size
      if chunk.is_empty() { none } else { copy chunk }
    },
    entry => seen.push((entry.stored, entry.is_last)),
  )

  expect seen == List.filled_by(stored.size, i => (stored[i], i == stored.size - 1))
}
