# Reviews

## 2027-01-07, at 35c1770
Two bugs. In both, an upload that's cut short is lost with exit code 0.

**What I tried**, on built programs:
- 20,000 random mailboxes and options against a new model, with ties, conflicts, windows, tables,
  plain times and extreme readings. The rows, gaps, overlaps, conflicts and exit codes all agreed.
- 40,000 mailboxes with damaged lines, with no panic. Uploads cut at every byte: at the mailbox's
  end, in its middle and in a forward. Digests, uuencode, CR LF and the same mail twice.
- The edges of TIME and LENGTH, odd names, links, pipes and closed outputs.
- 100,000 messages, parts, forwards or devices, 50,000 channels, a stuck clock and ever longer
  resends. The slowest run took 8 seconds, for a table of 128 MB.

Run the commands below from the project's top, after `stet build`.

### Bug 1. A forwarded upload that's cut short is lost without a word
A technician forwards uploads 1 and 2, and upload 2 stops after its text, before its log:

    {
      printf 'From tech@s Thu Jan  7 09:00:00 2027\nContent-Type: multipart/mixed; boundary=out\n\n'
      for lines in 2,18 21,30; do
        printf -- '--out\nContent-Type: message/rfc822\n\n'
        sed -n ${lines}p examples/site.mbox
      done
      echo --out--
    } | tmp/main -

- **Right:** a `malformed:` line and exit code 1, by rule 11 of NOTES.md. Upload 2 plainly lacks its
  closing boundary. The same cut does give that line if the upload isn't forwarded
  (`head -30 examples/site.mbox | tmp/main -`), or if the forward is in Base64.
- **It did:** printed upload 1's readings, with an empty report and exit code 0.

It also happens if a forwarded upload has two logs and is cut between them. Of the 409 ways to cut
one such upload, 102 lost a log with exit code 0.

### Bug 2. An upload that's cut short in mid-mailbox is lost, and the next one gets its name
The write of upload 2 stops partway through a line, and upload 3 is appended later. Joining an export
that was cut short to another gives the same.

    { head -30 examples/site.mbox | head -c -10; sed -n 39,57p examples/site.mbox; } | tmp/main -

- **Right:** message 2 is reported as damaged, with exit code 1 (rule 11). No line should say that
  c.slog came in `<2@example.com>`, since it came in `<3@example.com>` (rule 10).
- **It did:** exited with 0, and printed only this, which blames a power cut and names the wrong mail:

      gap: pump-7 [temp, volts] from 2027-01-07T08:02:00.000Z to 2027-01-07T08:30:00.000Z (28m0s), between a.slog in message 1 <1@example.com> and c.slog in message 2 <2@example.com>

Later messages' numbers are one too low as well. A cut in the body, as here, goes unseen if the two
uploads use the same boundary, as the example's do. A cut in a header line goes unseen even if they
don't: try `head -23 examples/site.mbox | head -c -1` as the first command. A cut at the end of a
header line gives just `no attachment:`, with exit code 0.

### For the owner to decide
I tried each of these. They follow the written rules, but could hurt a user.

1. **Should a slower log be able to hide an outage?** Logs with a 1-minute interval have 08:00 to
   08:02 and 09:20 to 09:21, which gives a gap of 1h18m. Add a log with a 1-hour interval and just the
   08:02 sample. The gap is no longer listed, and `--every 1h` marks nothing as incomplete.
2. **Should a monitor's last period be marked if it stops for good?** One that dies at 08:01, while
   another runs on, gets a mean of two samples for that hour. There's no gap and no `incomplete`.
   Nor is an hour marked if `--from` leaves only its last two minutes.
3. **Should anyone's mail count?** A log from another sender, with a device's name in it, put made-up
   readings into that device's outage. The gap went away, with an empty report and exit code 0.
4. **Should the mailbox's order change `incomplete`?** Two logs have just 08:00 and 09:00, with
   intervals of 1 and 30 minutes. `--every 15m` marks the 08:00 row only if the faster comes first.
5. **Should these lost logs still give exit code 0?** A whole upload pasted as Base64, a bounce that
   quotes a Base64 forward, and a pasted log whose first byte is damaged give just `no attachment:`.
   A text message with two uuencoded logs, cut after the second `begin` line, gives no line at all.
6. **Should odd names be printed more faithfully?** The channel `psu,-12V` is written as `psu,'-12V`,
   with the mark inside it. Device `a [b` with channel `c` has the same heading as `a` with `b [c`.
