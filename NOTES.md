# Notes

## Open questions
None.

## Rules that must always hold
Rules 3 and 5 to 8 hold for whatever is chosen. In a table, rule 13 takes the place of rule 5.

1. A varint decodes to a value and a size of at most ten bytes, or is reported as truncated or
   non-minimal. Encoding that value gives back the same bytes.
2. Time never runs backward within one attachment.
3. A reading that's kept in a series matches every copy of it. If copies disagree, I'm told, and
   none of them is picked for me.
4. No reading appears twice in a series.
5. No reading is lost or made up: each decoded one is in the CSV or in a reported conflict.
6. Every gap and overlap between consecutive emails is listed with its span. Every overlap is time
   that both its logs cover with a stretch, and all such time is inside an overlap.
7. Every outage is listed once with its span, whether it falls between uploads or inside one, and
   whatever the mailbox's order.
8. No upload of a series has a sample inside one of that series' gaps.
9. An attachment that can't be decoded is named with its message, and none of it gets into a series.
10. A line that names an attachment leads me to the message that it came in. Within README.md's
    limits, the Message-ID of an upload that's cut short is never given to another's log.
11. A log isn't lost silently because the mail around it is damaged or cut short. Within README.md's
    limits, an upload that's cut short is never lost with exit code 0.
12. If the CSV or the report is cut short, the exit code says so.
13. Each chosen reading counts in exactly one cell of the table, and nothing else counts in any.
14. The table never passes off a period as whole for a series that has a conflict or missing time
    in it.
15. Choosing only leaves things out. It never makes up or changes a reading, a gap, an overlap or a
    conflict.
16. `--plain-times` changes nothing but how the `time` column is written. Each row still gives the
    same moment, and the report keeps its own form of time.
17. The mailbox's order never changes the table, or the gaps' spans.

## Other rules
- A reading is identified by its device, channel and millisecond. Two in one log at the same time
  are copies too, so they're merged or they conflict.
- A device is known by the name in its log, and not by who sent the mail. Names are compared exactly.
- Emails are consecutive in the order of their first samples, whatever the mailbox's order. Each
  upload is compared with the earlier one that reaches furthest, or if several do, the last of them.
  Of two that begin together, the one with the shorter sampling interval counts as the later.
  For overlaps, stretches take the place of uploads in all of this.
- Gaps and overlaps are found for each channel. Channels share a line if they have the same span and
  the same logs.
- A silence is the time between two neighboring samples of a series, from any of its uploads. A
  sample in a conflict counts.
- A silence between uploads is a gap if it's longer than one and a half of the earlier log's
  sampling intervals, so a missed sample is a gap and a slightly late one isn't.
- A silence between the first and last samples of a log of that series is a gap if it's longer than
  one and a half of that log's intervals. If several logs qualify, the one with the shortest
  interval is named, and of those the first in the mailbox.
- A gap spans from the sample before it to the one after it. A single shared sample is an overlap
  of 0s.
- A device's gaps and overlaps are in order of their starts. At the same start, gaps inside logs
  follow the other lines, in order of their first channels' names.
- A part that's labeled as text, or has no type, is an attachment too if it begins as a log does,
  has a control character other than white space or escape, or has an unknown transfer encoding.
- A log that's outside every attachment is known by its first five bytes, as they are or in Base64,
  quoted-printable or uuencode. So it's missed if those are damaged too, or if it's inside a whole
  message that was pasted as Base64.
- A forwarded message is opened, to a depth of about 100. `malformed:` and `no attachment:` lines
  name the outer message alone.
- An attachment's place counts from 1 among its own message's attachments, forwards included. One
  with no file name is named by its place. File names that print alike count as shared.
- A malformed message is reported, and any whole logs in it are still used.
- A forward whose own Base64 is damaged, or cut in mid-line, may be named as undecodable. None of
  its logs is used then.
- A mailbox is reported as cut short if its last line has no ending, or it stops in a header. Any
  earlier message that stops in its header is malformed.
- A swallowed message isn't counted, so later ones' positions are one lower. A message that's cut in
  the word `From` counts as more of the one before it, so that one is called malformed.
- A message with no attachment is listed, and doesn't change the exit code.
- A message is named by its position from 1, and its Message-ID or else its subject. A mail
  server's own first message isn't counted or listed, unless it's malformed or has an attachment.
- A log with no samples is valid, and adds nothing. One with a time after the year 9999 is refused.
- In the CSV, a name that a spreadsheet could run as a formula, such as `=A1` or `+5V`, gets a `'`
  before it. In a table, that goes for each heading and each `incomplete` cell as a whole.
- A name is looked for among all the mailbox's series, whatever else is chosen. So a device and a
  channel that both exist, but not together, choose nothing and aren't `not found`. A name that's
  only in logs with no samples, or in damaged ones, is `not found`.
- A line that channels share lists just the chosen ones, and is put in order by those.
- With `--plain-times`, a time that isn't a whole second has three decimals, and any other has none.
  So one column can have both.
- A TIME has to be in one of its forms exactly, so an offset, a small `z` or a leap second is
  refused. So is a `T` with no `Z`, or a space with one. It may be before 1970.
- A TIME with a space may have three decimals, even `.000`, so any time in the column can be pasted.
- If `--from`, `--to`, `--every` or `--stat` is given twice, the last one counts.
- A table's first row can begin before the window does, since periods are counted from 1970.
