// Checks the names of attachments in generated mail, which nests forwards and repeats file names.
import ./inbox { Inbox }
import ./monitor { Recording, attachment, base64_forward, email, forward, inbox_of, sources }

type FileName = a | b
type Title = id | subject | id_and_subject | untitled
type Parts = List<Part> where it.size <= 4
type Mailbox = List<Mail> where it.size <= 2

data Mail { title: Title, parts: Parts }

type Part = text | log(name: FileName?, is_damaged: Bool) | forwarded(mail: Mail, is_encoded: Bool)

// `path` is different for each message and part. It's used for IDs, subjects and devices.
fn Mail.write(self, path: Str) -> Text {
  parts = List.filled_by(@parts.size, i => @parts[i].write("{path}.{i}"))
  id = "Message-ID: <{path}@site>\n"
  headers = match @title {
    :id => id
    :subject => "Subject: on {path}\n"
    :id_and_subject => "Subject: on {path}\n{id}"
    :untitled => ""
  }

  headers + email(path, parts).trim_prefix(id)
}

fn Part.write(self, path: Str) -> Text {
  match self {
    :text => "\nText\n"
    :log(name, is_damaged) => {
      bytes = Recording { device: path, samples: [] }.encode()
      attachment(name?.name else "", if is_damaged { bytes[..8] } else { bytes })
    }
    :forwarded(mail, false) => forward(mail.write(path))
    :forwarded(mail, true) => base64_forward(mail.write(path))
  }
}

// What a log has to be called.
data Named { device: Text, source: Text, is_damaged: Bool }

// `place` is the message's own, as in "message 1", and `outside` names the messages around it.
fn Mail.names(self, path: Str, place: Str, outside: Str) -> List<Named> {
  here = match @title {
    :id | :id_and_subject => " in {place} <{path}@site>{outside}"
    :subject => " in {place} \"on {path}\"{outside}"
    :untitled => " in {place}{outside}"
  }

  var names = List<Named>()
  for i, part in @parts {
    own_place = "attachment {@parts[..i + 1].count(one => one is not :text)}"
    match part {
      :text => {}
      :forwarded(mail, _) => names.append(mail.names("{path}.{i}", own_place, here))
      :log(name, is_damaged) => {
        is_shared = @parts.count(other => other is :log(its, _) and its == name) > 1
        label = match name {
          none => own_place
          some(file) if is_shared => "{file.name} ({own_place})"
          some(file) => "{file.name}"
        }

        names.push(Named { device: "{path}.{i}", source: label + here, is_damaged })
      }
    }
  }

  names
}

fn written(mails: Mailbox) -> List<Text> { List.filled_by(mails.size, i => mails[i].write("{i}")) }

fn undecodable(inbox: Inbox) -> List<Text> {
  inbox.skipped.filter_map(one => if one is :undecodable(source, _) { copy source } else { none })
}

test "each attachment's name leads to the message that it came in" (mails: Mailbox) {
  var names = List<Named>()
  for i, mail in mails { names.append(mail.names("{i}", "message {i + 1}", "")) }

  inbox = inbox_of(written(mails))
  used = inbox.uploads.map(one => {
    Named { device: one.log.device, source: one.source, is_damaged: false }
  })

  expect used == names.filter(one => not one.is_damaged)
  expect undecodable(inbox) == names.filter(one => one.is_damaged).map(one => one.source)
}

test "no two attachments look alike" (mails: Mailbox) {
  inbox = inbox_of(written(mails))
  all = sources(inbox) + undecodable(inbox)
  expect Set.of(all).size == all.size
}
