// Names messages and attachments for the report. Every name is safe to print.
import printf
import extra/mime

// Where a message is. `label` names it and each message around it, and `outer` names just the
// mailbox's own. `depth` is how many forwards it's inside.
pub data Origin { label: Text, outer: Text, depth: Int }

// Returns the origin of one of the mailbox's own messages. `position` counts from 1.
pub fn Origin.new(position: Int, headers: mime.Headers) -> Origin {
  label = message_label("message {position}", headers)
  Origin { label, outer: label, depth: 0 }
}

// Returns the origin of a message that's attached to this one. `place` counts from 1.
pub fn Origin.forward(self, place: Int, headers: mime.Headers) -> Origin {
  label = "{message_label("attachment {place}", headers)} in {@label}"
  Origin { label, outer: @outer, depth: @depth + 1 }
}

// Names a message by its position, and by something that a mail program can search for.
fn message_label(position: Str, headers: mime.Headers) -> Text {
  ids = mime.parse_message_ids(headers.get("message-id") else [])
  printf.replace_control_chars(
    if ids.first() is some(id) {
      "{position} <{id}>"
    } else if headers.get_text("subject") is some(subject) {
      "{position} \"{subject}\""
    } else {
      position
    }
  )
}

// Names each of a message's attachments by its file name, or its place, or both if the file name
// is shared. File names are compared as they're printed, since that's how they look alike.
pub fn of_attachments(found: [mime.Part]) -> List<Text> {
  file_names = found.map(part => {
    part.headers.file_name().map(name => printf.replace_control_chars(name))
  })

  var counts = Map<Text, Int>()
  for file_name in file_names {
    if file_name is some(name) { counts.increment(name) }
  }

  List.filled_by(found.size, index => {
    place = "attachment {index + 1}"
    name = file_names[index] else return place
    if counts[name] > 1 { "{name} ({place})" } else { name }
  })
}
