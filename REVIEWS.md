# Reviews

Bugs 1 to 4 and question 4 have since been fixed. The owner wants no change for the other questions.

## 2027-01-07, at 35c1770
Two bugs. In both, an upload that's cut short is lost with exit code 0.

**What I tried**, on built programs:
- 20,000 random mailboxes and options against a new model, with ties, conflicts, windows, tables,
  plain times and extreme readings. The rows, gaps, overlaps, conflicts and exit codes all agreed.
- 40,000 mailboxes with damaged lines, with no panic. Uploads cut at every byte: at the mailbox's
  end, in its middle and in a forward. Digests, uuencode, CR LF and the same mail twice.
- The edges of TIME and LENGTH, odd names, links, pipes and closed outputs.
- 100,000 messages, parts, forwards or devices, 50,000 channels, a stuck clock and ever longer
  resends. The slowest run took 8 seconds, for a table of 128 MB.

Run the commands below from the project's top, after `stet build`.

### Bug 1. A forwarded upload that's cut short is lost without a word
A technician forwards uploads 1 and 2, and upload 2 stops after its text, before its log:

    {
      printf 'From tech@s Thu Jan  7 09:00:00 2027\nContent-Type: multipart/mixed; boundary=out\n\n'
      for lines in 2,18 21,30; do
        printf -- '--out\nContent-Type: message/rfc822\n\n'
        sed -n ${lines}p examples/site.mbox
      done
      echo --out--
    } | tmp/main -

- **Right:** a `malformed:` line and exit code 1, by rule 11 of NOTES.md. Upload 2 plainly lacks its
  closing boundary. The same cut does give that line if the upload isn't forwarded
  (`head -30 examples/site.mbox | tmp/main -`), or if the forward is in Base64.
- **It did:** printed upload 1's readings, with an empty report and exit code 0.

It also happens if a forwarded upload has two logs and is cut between them. Of the 409 ways to cut
one such upload, 102 lost a log with exit code 0.

### Bug 2. An upload that's cut short in mid-mailbox is lost, and the next one gets its name
The write of upload 2 stops partway through a line, and upload 3 is appended later. Joining an export
that was cut short to another gives the same.

    { head -30 examples/site.mbox | head -c -10; sed -n 39,57p examples/site.mbox; } | tmp/main -

- **Right:** message 2 is reported as damaged, with exit code 1 (rule 11). No line should say that
  c.slog came in `<2@example.com>`, since it came in `<3@example.com>` (rule 10).
- **It did:** exited with 0, and printed only this, which blames a power cut and names the wrong mail:

      gap: pump-7 [temp, volts] from 2027-01-07T08:02:00.000Z to 2027-01-07T08:30:00.000Z (28m0s), between a.slog in message 1 <1@example.com> and c.slog in message 2 <2@example.com>

Later messages' numbers are one too low as well. A cut in the body, as here, goes unseen if the two
uploads use the same boundary, as the example's do. A cut in a header line goes unseen even if they
don't: try `head -23 examples/site.mbox | head -c -1` as the first command. A cut at the end of a
header line gives just `no attachment:`, with exit code 0.

### For the owner to decide
I tried each of these. They follow the written rules, but could hurt a user.

1. **Should a slower log be able to hide an outage?** Logs with a 1-minute interval have 08:00 to
   08:02 and 09:20 to 09:21, which gives a gap of 1h18m. Add a log with a 1-hour interval and just the
   08:02 sample. The gap is no longer listed, and `--every 1h` marks nothing as incomplete.
2. **Should a monitor's last period be marked if it stops for good?** One that dies at 08:01, while
   another runs on, gets a mean of two samples for that hour. There's no gap and no `incomplete`.
   Nor is an hour marked if `--from` leaves only its last two minutes.
3. **Should anyone's mail count?** A log from another sender, with a device's name in it, put made-up
   readings into that device's outage. The gap went away, with an empty report and exit code 0.
4. **Should the mailbox's order change `incomplete`?** Two logs have just 08:00 and 09:00, with
   intervals of 1 and 30 minutes. `--every 15m` marks the 08:00 row only if the faster comes first.
5. **Should these lost logs still give exit code 0?** A whole upload pasted as Base64, a bounce that
   quotes a Base64 forward, and a pasted log whose first byte is damaged give just `no attachment:`.
   A text message with two uuencoded logs, cut after the second `begin` line, gives no line at all.
6. **Should odd names be printed more faithfully?** The channel `psu,-12V` is written as `psu,'-12V`,
   with the mark inside it. Device `a [b` with channel `c` has the same heading as `a` with `b [c`.

## 2027-01-07, at dad4fc1
A second look, where the review above didn't go. Two more bugs. Both make the report wrong, and
neither loses a reading. The code hasn't changed since that review, so its findings are still open.

**What I tried**, on built programs, including the release:
- 1,500 mailboxes from Python's mail library, with nested forwards, several charsets and encodings,
  and LF or CR LF. Every reading and every chain of Message-IDs was right. 100 of them were also fed
  in a few bytes at a time, with the same results.
- About 100 handmade messages: each kind of multipart, odd Base64 and uuencode, forwards that share
  a boundary, detached attachments and swallowed messages. Clocks that jump back or forward.
- Readers and writers that stall for over a minute, non-blocking pipes, signals, a limit on file
  size, and options before the mailbox. No output was lost without the exit code saying so.
- 16,000 names made of quotes, separators and formula signs. None broke a row or merged with another.
- Wrong Content-Length lines, huge headers and lines, a large log in 45 forwards, a million gaps and
  20,000 conflicting resends. The slowest run took 3 seconds.

There's no spreadsheet on this machine, so I didn't try one either. Run the commands below from the
project's top, after `stet build`. The numbers go on from those above.

### Bug 3. One sample from a wrong clock hides the real overlaps, and makes up others
After a power cut, a monitor takes one sample with its clock at 1970. The clock is then set, and it
takes another at 08:40. That log is mailed after the example's first three uploads:

    {
      head -57 examples/site.mbox
      printf 'From m@s Thu Jan  7 08:41:00 2027\nContent-Transfer-Encoding: base64\n\n'
      printf 'U0xPRwEGcHVtcC034NQDAAIEdGVtcAV2b2x0cwIAKBiAnrj6rjQqGJD/vXY=\n\n'
    } | tmp/main - 2>&1 | grep ^overlap

- **Right:** the overlap from 08:01 to 08:02 between a.slog and b.slog, as without the new log. Those
  two are consecutive by the mailbox's order and by their first samples. SPEC.md and rule 6 of
  NOTES.md say that each such overlap is listed with its span.
- **It did:** left that overlap out. It listed three others, 08:00 to 08:02, 08:01 to 08:03 and 08:30
  to 08:30, each with the new log, which has no sample in any of them. The same report calls that
  log silent, with a gap inside it from 08:03 to 08:30.

In a month of hourly uploads with three resends, one such log turned 3 overlap lines into 720, and
none had a resend's span. A sample far in the future does the same to every later upload.

This does follow NOTES.md's rule that an upload is compared with the one that reaches furthest, and
the claims permit it, since they ask only that shared time is inside some overlap. I count it because
that rule breaks rule 6 here, and the owner's ticket for the table expects clocks to restart from 1970.

### Bug 4. A swallowed upload in uuencode is used, and named with the wrong message
Two plain text uploads each have a uuencoded log. The second's From line is in an unknown form:

    tmp/main - <<'END'
    From m@s Thu Jan  7 08:00:00 2027
    Message-ID: <1@s>

    begin 644 a.slog
    :4TQ/1P$!<.#4`X#@I?FN-`$!=`$```*5^`8`
    `
    end

    From root
    Message-ID: <2@s>

    begin 644 b.slog
    :4TQ/1P$!<.#4`X#@I?FN-`$!=`$`$DKD0?4`
    `
    end

    END

- **Right:** a `malformed:` line for message 1, with b.slog unused, as README.md's first limit says.
  Or else b.slog is named with `<2@s>`, by rule 10.
- **It did:** printed no `malformed:` line, and a conflict with `9 from b.slog in message 1 <1@s>`.
  If the two logs don't conflict, the exit code is 0.

A wrong Content-Length line that covers the second upload does the same.

### One more case of bug 1
A forward in Base64 goes unreported too, if it's empty or stops at the end of a header line before
its Content-Type. Beside a good log, an empty `a.eml` of type message/rfc822 gives no line, and exit
code 0.

### For the owner to decide
I tried each of these too.

7. **Should readings from before a clock is set be kept apart?** Two restarts from 1970, with readings
   of 10 and of 90 half a minute apart, are stitched as one stretch of time and listed as an overlap.
   `--every 1m` gives a mean of 50, with no `incomplete` and exit code 0.
8. **Should a blank log that's labeled as text be named?** With no file name, one that's empty, or
   all 0xFF as erased flash is, passes for text. The exit code is 0, and beside a good log there's no
   line at all.
9. **Should names be made safer for a spreadsheet?** `007`, `1-2`, `1e3` and `TRUE` are written as
   they are, and `°C` with no byte-order mark. The CSV library's notes warn that a spreadsheet changes
   or garbles such names. A name with a space before its `=` gets no `'`.
