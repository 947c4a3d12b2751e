# sensorlog

Field technicians deploy hardware monitors, which mail their readings home as small binary logs.
sensorlog is for the engineer who has to plot those readings. It reads an exported mailbox, decodes
the logs, and prints one series for each device and channel as CSV. It also reports where readings
are missing, were sent twice or disagree, and any mail that it couldn't use.

## Running it

Build it with `stet release -o out/sensorlog`. Then give it an mbox file, or `-` for standard input.
The CSV goes to standard output, and the report to standard error:

    $ out/sensorlog examples/site.mbox > readings.csv
    undecodable: d.slog in message 4 <4@example.com>: it's truncated (at byte 40)
    overlap: pump-7 [temp, volts] from 2027-01-07T08:01:00.000Z to 2027-01-07T08:02:00.000Z (1m0s), between a.slog in message 1 <1@example.com> and b.slog in message 2 <2@example.com>
    gap: pump-7 [temp, volts] from 2027-01-07T08:03:00.000Z to 2027-01-07T08:30:00.000Z (27m0s), between b.slog in message 2 <2@example.com> and c.slog in message 3 <3@example.com>
    conflict: pump-7 [temp] at 2027-01-07T08:02:00.000Z: 22 from a.slog in message 1 <1@example.com>; 25 from b.slog in message 2 <2@example.com>
    $ head -4 readings.csv
    device,channel,time,value
    pump-7,temp,2027-01-07T08:00:00.000Z,21
    pump-7,temp,2027-01-07T08:01:00.000Z,22
    pump-7,temp,2027-01-07T08:03:00.000Z,23

Rows are sorted by device, channel and time. This example exits with 1, because one log is damaged
and one reading's copies disagree. Both are left out of the CSV.

| Exit code | Meaning |
|-|-|
| 0 | No damage was found, and every chosen reading is in the CSV. There may be gaps and overlaps. |
| 1 | The CSV was written, but there was a conflict, an undecodable attachment or a malformed message, the mailbox was cut short, or a chosen name wasn't found. |
| 2 | The command line is wrong, or the mailbox can't be read. |
| 3 | The CSV or the report couldn't be written in full. |
| 141 | The CSV's reader stopped early, as `head` does. |

| Option | What it does |
|-|-|
| `--device NAME`, `--channel NAME` | Keeps only the series with these names. |
| `--from TIME`, `--to TIME` | Keeps only a window of time, as in `--from 2027-01-07`. |
| `--every LENGTH` | Prints a table to plot instead, with a row for each period, as in `--every 15m`. |
| `--stat NAME` | Chooses whether the table gives the `mean`, the `min` or the `max`. |
| `--plain-times` | Writes times in a form that a spreadsheet can read. |

It's [proved](#whats-proved) that stitching the decoded logs never loses a reading, makes one up or
repeats one. Finding the logs in the mail, reading the options and printing the results are
[only tested](#whats-only-tested). Read the [limits](#limits) before you rely on an empty report.

## Reading the report

| A line that begins | Says that |
|-|-|
| `gap:` | A series has no samples for a while, as when its monitor lost power. |
| `overlap:` | Two logs cover the same time, as when a monitor resent. Each reading is kept once. |
| `conflict:` | The copies of a reading disagree, so it's left out. |
| `undecodable:` | An attachment isn't a whole log, so none of it is used. |
| `malformed:` | A message is damaged, so a log may have been lost. |
| `cut short:` | The mailbox itself stops partway through a message. |
| `no attachment:` | A message has nothing that could be a log. |
| `not found:` | No series has a name that was chosen. |

A gap is a silence of over one and a half sampling intervals. It can also be inside a log, as when a
monitor loses power and then resends its old readings along with new ones:

    gap: pump-7 [temp, volts] from 2027-01-07T08:02:00.000Z to 2027-01-07T08:30:00.000Z (28m0s), inside b.slog in message 2 <2@s>

If it's inside several, the line names the one with the shortest interval, and of those the first in
the mailbox.

An overlap is time that two logs both cover with a *stretch*. A log is split into stretches wherever
two neighboring samples of its own are over one and a half of its intervals apart. So a log with an
outage, sent twice, has an overlap on each side of it, and one sample from a wrong clock doesn't
make a log overlap every other.

An attachment is named with each forward that it's in, innermost first, as in
`log.slog in attachment 2 <2@s> in message 1 <fw@s>`. A forward has its place among the attachments
of the message that holds it, and its Message-ID or else its subject. Attachments of one message that
share a file name get their places too, as in `log.slog (attachment 3) in message 1 <1@s>`.

## Choosing readings

`--device NAME` and `--channel NAME` keep only the series with exactly those names, and each can be
repeated. If no series in the mailbox has a name, the report ends with `not found: device NAME` or
`not found: channel NAME`, and the exit code is 1.

`--from TIME` and `--to TIME`, together or alone, set a window that includes its start but not its
end. TIME is like `2027-01-07T08:00:00.000Z` or `2027-01-07T08:00:00Z`, or `2027-01-07` for that
day's midnight in UTC. It can also be pasted from a spreadsheet, with or without `--plain-times`, as
in `--from "2027-01-07 08:00:00"` or `--to "2027-01-07 08:00:00.250"`. That's in UTC too, and has one
space, so it needs quotes in a shell. The two ends needn't have the same form.

Gaps, overlaps and conflicts are still found from the whole mailbox. For the chosen series, the
report keeps the conflicts in the window, the overlaps that share a moment with it, and the gaps
whose missing time does. Spans are printed whole. A conflict that's left out doesn't affect the exit
code. The report's other lines always stay, since a damaged upload could be any device's.

A gap's *missing time* begins one sampling interval after its start, going by the first log that its
line names. It runs up to the gap's end, but excludes that.

## A table to plot

`--every LENGTH` prints the chosen readings as a CSV table instead, with the same report. LENGTH is
a whole number and then `ms`, `s`, `m`, `h` or `d`, from `1ms` to `366d`.

    $ out/sensorlog examples/site.mbox --every 2m 2> report.txt
    time,pump-7 [temp],pump-7 [volts],incomplete
    2027-01-07T08:00:00.000Z,21.5,12,
    2027-01-07T08:02:00.000Z,23,11,pump-7 [temp]
    2027-01-07T08:04:00.000Z,,,pump-7 [temp] and pump-7 [volts]
    2027-01-07T08:30:00.000Z,-4,12,

- Each chosen series has a column, even if it has nothing in the window.
- Periods are counted from the start of 1970, and each row gives its period's start. Only samples
  and missing time inside the window count.
- Rows run from the first period in which a chosen series has a sample to the last. A sample in a
  conflict counts here. Between those, a run of periods with no sample is one long period, with one
  row of empty cells, which breaks a plot's line.
- A cell is the mean of its series' readings in the period, or is empty if there are none. A resent
  reading counts once, and one in a conflict not at all. The mean is exact, and then rounded to three
  decimals, halves away from zero.
- `--stat min` or `--stat max` gives the lowest or highest reading instead, so that spikes show. The
  default is `--stat mean`.
- `incomplete` names each series that has a conflict or missing time in the period. The time before a
  series' first sample or after its last isn't a gap, and nor is the part of a period that the window
  cuts off, so neither makes it incomplete.

## Times for a spreadsheet

A spreadsheet takes `2027-01-07T08:00:00.000Z` for text. `--plain-times` writes the `time` column
like `2027-01-07 08:00:00` instead, both in the CSV and in the table.

    $ out/sensorlog examples/site.mbox --plain-times 2> report.txt | head -3
    device,channel,time,value
    pump-7,temp,2027-01-07 08:00:00,21
    pump-7,temp,2027-01-07 08:01:00,22

The times are still in UTC. One that isn't a whole second keeps its milliseconds, as in
`2027-01-07 08:00:00.250`, so that different times never look the same. Nothing else changes, and the
report keeps its usual times.

## Mail that's cut short or swallowed

A message is `malformed:` if it stops in its header or lacks a closing boundary. So is one with a
forward, at any depth, that does either or is empty. Its whole logs are still used. If it's the
mailbox itself that ends in a header or in mid-line, the report has a `cut short:` line.

It's also `malformed:` if it has *swallowed* the next message, whose logs are then neither used nor
named. That happens after a cut in mid-line, an odd From line or a wrong Content-Length line.
Noticing it is a guess. The next message is taken to begin at either of these:

- A From line with a sender and a date, like `From m@site Thu Jan  7 08:00:00 2027`, anywhere in a
  line, with a header straight after it.
- Any line that begins with `From `, if the header straight after it has a Message-ID or a Content-
  line.

A From line that's quoted with `>` doesn't count. Nor does a dated one that a Content-Length keeps
inside one of the message's parts.

**To get a swallowed upload back,** find its From line inside the message that's reported. Put that
on a line of its own, in the dated form above, and remove any Content-Length line from the reported
message.

## Limits

**The readings**

- The sender isn't checked. A device is known only by the name in its log, so anyone who can send
  mail to the mailbox can add readings to its series.
- A monitor that stops for good has no gap, since a gap needs a sample on each side of it.
- Readings from several restarts at 1970 are stitched together, as if they were from the same time.
- A spreadsheet may change a name such as `007`, which it takes for a number.
- Readings are held in memory. 40 million of them, in a 220 MB mailbox, took 8 seconds and 1.6 GB.
  A table of them with a row for every sample takes two or three times as long, and 2.3 GB.

**Finding the logs**

- A log that's outside every attachment, as when it's pasted into text, quoted in a bounce or behind
  a damaged boundary, isn't used. The message that holds it is reported as malformed.
- Every attachment is tried as a log, whatever its name or type. Any that can't be decoded gives
  exit code 1, even a logo.
- A log needs a transfer encoding, such as Base64, to be sure of arriving whole. Without one, it may
  be named as undecodable, for instance if it ends in a CR byte.
- Mail that's marked as deleted, but is still in the file, is used.
- Whole mail is mistaken for two messages if its subject ends in a dated From line, and another line
  of its header follows. The same goes for any header line, such as
  `X-Mailbox-Line: From m@site Thu Jan  7 08:00:00 2027`. The message is reported as malformed, and
  its logs aren't used. To mend it, change that `From` to `from`.

**Damage that can't be seen,** and may give exit code 0

- A cut between two messages, or at the end of a header line if an empty line comes next. That looks
  like a whole message with no body.
- A cut in the body of a plain text message, if it's at the end of a line, or the message is a
  forward. A uuencoded log is still reported once its first five bytes are there.
- A swallowed message that the last section's guess misses, as when `From root` follows a cut in
  mid-line, or the line so far is just `>`. Its logs may then be named with the message before it.

## The log format

A varint is an unsigned LEB128 number of up to 64 bits, in its shortest form. One of over 64 bits
counts as non-minimal. A name is a varint size and then that many bytes of printable UTF-8, at least
one.

| Field | Encoding |
|-|-|
| Magic | the four bytes `SLOG` |
| Version | varint, 1 |
| Device | name |
| Sampling interval | varint, in milliseconds, at least 1 |
| Starting timestamp | varint, in milliseconds since 1970 in UTC |
| Channels | a varint count, and then a different name for each |
| Samples | a varint count, and then for each a time step and one reading for each channel |
| Checksum | zlib's CRC-32 of all the bytes before it, in four bytes, lowest first |

A time step is a varint: the milliseconds since the previous sample, or for the first, since the
starting timestamp. A reading is a signed 64-bit integer, as a zigzag varint, so 0, -1, 1 and -2 are
written as 0, 1, 2 and 3.

## What's proved

The proofs cover decoding a log, and the work on the logs that were decoded. Finding those logs in
the mail, reading the options and printing the results are only tested. So it isn't proved that a
lost upload is reported, and the limits above have cases where one isn't.

Decoding:

- A decoded varint takes one to ten bytes, and encoding its value gives back those bytes. Every
  valid varint is accepted. One is called truncated exactly when the input ends inside it, short of
  ten bytes.
- No bytes can crash the log decoder. A decoded log's timestamps never decrease, its channels' names
  differ, and its checksum matches.

Stitching the decoded logs into series:

- There's exactly one series for each device and channel that has a sample, in order of their names.
- A series is in order of time, and has no reading twice. Each of its readings comes from a log of
  its own device and channel, and matches every copy in those logs.
- Every reading of every log is in its series or in a conflict. A conflict's values come from the
  logs that it names, and aren't all the same.
- No gap is in a series twice, and no upload of that series has a sample inside one.
- Each gap between uploads names two different uploads of its series, and has the start and end that
  their samples give. It's longer than one and a half of the earlier log's own intervals.
- A gap is found before any upload that begins over one and a half intervals after all the earlier
  ones have ended. The interval is that of the upload that ended last. If several did, this is only
  proved for the longest of their intervals.
- A gap is found inside a log exactly where its series has no sample, from any upload, for over one
  and a half of that log's intervals. A sample in a conflict counts. If several logs qualify, the gap
  names the one with the shortest interval, and of those the first.
- Each overlap names two different uploads of its series, and is time that both cover with a
  stretch. It runs from the start of the second one's stretch until either stretch ends.
- All the time that two uploads of a series both cover with a stretch is inside an overlap.

Choosing readings, and the table:

- Choosing keeps exactly the series that are named, in order. Of each, it keeps exactly the readings
  and conflicts in the window, the overlaps that share a moment with it, and the gaps whose missing
  time does. It changes none of them, and adds none.
- A name counts as not found, once, exactly if it was asked for and no series has it.
- The table's rows don't overlap. Each period with a chosen sample is a row, each run of empty
  periods between those is one row, and there are no others.
- A series' cell for a period comes from just its readings in that period, each counted once, and is
  empty only if there are none. It's their lowest, their highest, or their exact mean rounded to
  three decimals, halves away from zero. Working out a mean can't overflow.
- A series counts as incomplete in a period exactly if it has a conflict or missing time there.

Times and the exit code:

- A time that's written for `--plain-times`, read as UTC, is the very millisecond that it was written
  for. Two different times never look the same, with or without that option.
- If the command is told that a write of the CSV or of the report failed, its exit code is 3. A
  reader that stops early ends it with 141 instead.

## What's only tested

- Reading the mailbox, finding its attachments, telling them from text, and naming those that can't
  be decoded. So it's only tested that every good log gets as far as stitching.
- The names that the report gives attachments. They're checked on generated mail, which nests
  forwards and repeats file names.
- Noticing mail that's cut short or swallowed, or a log that's outside any attachment. The tests cut
  an upload at every byte, at the mailbox's end, in its middle and inside forwards. They swallow
  uploads of each kind, try prose that looks like a From line, and damage each line around a log.
- That a log's fields are read as the table says, that valid logs are accepted, and that each kind
  of damage is refused and named.
- Between uploads: which ones a gap or an overlap names when several could be, whether a shorter
  interval counts when several end together, and that no overlap is listed twice.
- That the mailbox's order changes neither the table nor the spans of the gaps and overlaps.
- Reading the options, and putting the table together: that each row and heading gets its own cells
  and its `incomplete`, and how numbers and names are written.
- That a plain time has just the form shown, that `--from` and `--to` read back any time that's
  written, and that `--plain-times` changes the `time` column and nothing else. No test opens a
  real spreadsheet.
- Printing the CSV, the table and the report, and the exit codes 0 to 2. These are compared with a
  slow model on generated options and mailboxes, which mix sampling intervals, several logs in a
  message and damaged logs.
  The built program is also run on large mailboxes that Python writes, and on a full disk.
