# Notes

## Open questions
None.

## Rules that must always hold
The rules on readings, gaps and overlaps hold for whatever is chosen.

1. A varint decodes to a value and a size of at most ten bytes, or is reported as truncated or
   non-minimal. Encoding that value gives back the same bytes.
2. Time never runs backward within one attachment.
3. A reading that's kept in a series is there once, and matches every copy of it. If copies
   disagree, I'm told, and none of them is picked for me.
4. No reading is lost or made up. Each decoded one is in a reported conflict, or else it's in the
   CSV or counts in exactly one cell of the table. Nothing else counts in any cell.
5. Every gap and overlap is listed with its span. Each gap is listed once, whether it's between
   uploads or inside one, and no upload of its series has a sample inside it. Each overlap is time
   that both its logs cover with a stretch, and all such time is inside an overlap.
6. The mailbox's order never changes the table, or the gaps' spans.
7. The table never passes off a period as whole for a series that has a conflict or missing time
   in it.
8. An attachment that can't be decoded is named with its message, and none of it gets into a series.
9. A line that names an attachment leads me to the message that it came in, and no log is lost
   silently because the mail around it is damaged. So within README.md's limits, an upload that's
   cut short is never lost with exit code 0, and its Message-ID is never given to another's log.
10. No option makes up or changes a reading, a gap, an overlap or a conflict. Choosing only leaves
    things out, and `--plain-times` only changes how the `time` column writes each moment.
11. If the CSV or the report is cut short, the exit code says so.

## Other rules

### Readings
- A reading is identified by its device, channel and millisecond. Two in one log at the same time
  are copies too, so they're merged or they conflict.
- A log with no samples is valid, and adds nothing. One with a time after the year 9999 is refused.

### Gaps and overlaps
- Gaps and overlaps are found for each channel. Channels share a line if they have the same span and
  the same logs.
- Emails are consecutive in the order of their first samples, whatever the mailbox's order. Each
  upload is compared with the earlier one that reaches furthest, or if several do, the last of them.
  Of two that begin together, the one with the shorter sampling interval counts as the later.
  For overlaps, stretches take the place of uploads in all of this.
- A silence is the time between two neighboring samples of a series, from any of its uploads. A
  sample in a conflict counts.
- A silence between uploads goes by the earlier log's sampling interval. One between the first and
  last samples of a log of that series goes by that log's.
- A gap spans from the sample before it to the one after it. A single shared sample is an overlap
  of 0s.
- A device's gaps and overlaps are in order of their starts. At the same start, gaps inside logs
  follow the other lines, in order of their first channels' names.

### Mail
- A message is named by its position from 1, and its Message-ID or else its subject. A mail
  server's own first message isn't counted or listed, unless it's malformed or has an attachment.
- A message with no attachment is listed, and doesn't change the exit code.
- A part that's labeled as text, or has no type, is an attachment too if it begins as a log does,
  has a control character other than white space or escape, or has an unknown transfer encoding.
- An attachment's place counts from 1 among its own message's attachments, forwards included. One
  with no file name is named by its place. File names that print alike count as shared.
- A log that's outside every attachment is known by its first five bytes, as they are or in Base64,
  quoted-printable or uuencode. So it's missed if those are damaged too, or if it's inside a whole
  message that was pasted as Base64.
- A forwarded message is opened, to a depth of about 100. `malformed:` and `no attachment:` lines
  name the outer message alone.
- A forward whose own Base64 is damaged, or cut in mid-line, may be named as undecodable. None of
  its logs is used then.
- A swallowed message isn't counted, so later ones' positions are one lower. A message that's cut in
  the word `From` counts as more of the one before it, so that one is called malformed.

### Options and output
- Names are compared exactly, and looked for among all the mailbox's series, whatever else is
  chosen. So a device and a channel that both exist, but not together, choose nothing and aren't
  `not found`. A name that's only in logs with no samples, or in damaged ones, is `not found`.
- A line that channels share lists just the chosen ones, and is put in order by those.
- A TIME has to be in one of its forms exactly, so an offset, a small `z` or a leap second is
  refused. So is a `T` with no `Z`, or a space with one. It may be before 1970, and one with a space
  may end in `.000`.
- If `--from`, `--to`, `--every` or `--stat` is given twice, the last one counts.
- A table's first row can begin before the window does, since periods are counted from 1970.
- In the CSV, a name that a spreadsheet could run as a formula, such as `=A1` or `+5V`, gets a `'`
  before it. In a table, that goes for each heading and each `incomplete` cell as a whole.
