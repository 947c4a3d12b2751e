// Words the results: the series as CSV or a table, and the report as lines of text.
import csv
import printf
import time
import ./choice { NotFound }
import ./column { Column, Stat }
import ./coverage { Seam }
import ./inbox { Notice, Upload }
import ./periods { Length }
import ./sensor_log { Millis }
import ./series { Series }
import ./stitch { Conflict }
import ./time_form { TimeForm }
import ./window { Window }

// Passes the CSV to `add`, a row at a time.
pub fn write_csv<E>(all_series: [Series], time_form: TimeForm, add: fn([u8]) fails E) {
  add("device,channel,time,value\n")
  for series in all_series {
    names = name_cells([series.device, series.channel])
    for reading in series.readings {
      add("{names},{time_form.write(reading.time)},{reading.value}\n")
    }
  }
}

// Passes the table to `add`, a row at a time.
pub fn write_table<E>(
  all_series: [Series],
  uploads: [Upload],
  length: Length,
  stat: Stat,
  time_form: TimeForm,
  add: fn([u8]) fails E,
) {
  proved require every series in all_series { series.is_well_formed(uploads) }

  headings = all_series.map(series => "{series.device} [{series.channel}]")
  add("time,{headings.map(heading => name_cells([heading]) + ",").join("")}incomplete\n")

  columns = all_series.map(series => Column.new(series, uploads))
  edges = periods.row_edges(all_series, length)
  for next in 1..edges.size {
    period = Window { start: edges[next - 1], end: edges[next] }
    var row = time_form.write(period.start) + ",", incomplete = List<Text>()
    for i, one in columns {
      if one.cell(period, stat) is some(thousandths) { row.add(decimal(thousandths)) }
      row.add(",")
      if one.is_incomplete(period) { incomplete.push(headings[i]) }
    }

    if not incomplete.is_empty() { row.add(name_cells([incomplete.join(" and ")])) }
    add(row + "\n")
  }
}

// Writes the number with no trailing zeros.
fn decimal(thousandths: i128) -> Text {
  (whole, fraction) = (thousandths.abs() / 1000, Int(thousandths.abs() % 1000))
  sign = if thousandths < 0 { "-" } else { "" }
  if fraction == 0 { return "{sign}{whole}" }

  var digits = fraction.zero_pad(3)
  while digits.ends_with("0") { _ = digits.pop() }
  "{sign}{whole}.{digits}"
}

// Anyone can send mail, so a name mustn't be able to run as a spreadsheet's formula.
fn name_cells(names: [Text]) -> Text {
  var writer = csv.Writer.for_people(',', line_ending: :lf)
  writer.write_row(names)
  writer.take_text().trim_suffix("\n")
}

// Passes the report to `add`, a line at a time.
pub fn write_report(
  notices: [Notice],
  uploads: [Upload],
  all_series: [Series],
  not_found: [NotFound],
  add: fn(Str),
) {
  for notice in notices { add(notice_line(notice)) }
  for of_device in all_series.chunks_by(series => series.device) {
    for (seam, channels) in shared_seams(of_device) {
      add(seam_line(of_device[0].device, channels, seam, uploads))
    }

    for series in of_device {
      for conflict in series.conflicts { add(conflict_line(series, conflict, uploads)) }
    }
  }

  for name in not_found { add(not_found_line(name)) }
}

// A device's channels usually have the same seams. This returns each seam once, in order of time,
// with the channels that have it. At the same start, those inside a log come last. Other ties stay
// in the order of their first channels.
fn shared_seams(of_device: [Series]) -> List<(Seam, List<Text>)> {
  var channels = Map<Seam, List<Text>>()
  for series in of_device {
    for seam in series.seams { channels.get_or_insert(seam, []).push(series.channel) }
  }

  shared = channels.map((seam, names) => (seam, names))
  shared.sorted_by(((seam, _)) => (seam.start, seam.place is :inside(_)))
}

fn notice_line(notice: Notice) -> Text {
  match notice {
    :undecodable(source, reason) => "undecodable: {source}: {reason}"
    :malformed(message, reason) => "malformed: {message}: {reason}"
    :no_attachment(message) => "no attachment: {message}"
    :cut_short => "cut short: the mailbox ends inside a line or a header"
  }
}

fn seam_line(device: Str, channels: [Text], seam: Seam, uploads: [Upload]) -> Text {
  length = time.format_duration(Duration.from_ms(seam.end - seam.start))
  place = match seam.place {
    :between(earlier, later) => "between {uploads[earlier].source} and {uploads[later].source}"
    :inside(upload) => "inside {uploads[upload].source}"
  }

  "{seam.kind.name}: {device} [{channels.join(", ")}] "
    + "from {timestamp(seam.start)} to {timestamp(seam.end)} ({length}), {place}"
}

fn conflict_line(series: Series, conflict: Conflict, uploads: [Upload]) -> Text {
  values = conflict.copies.map(one => "{one.value} from {uploads[one.upload].source}").join("; ")
  "conflict: {series.device} [{series.channel}] at {timestamp(conflict.time)}: {values}"
}

fn not_found_line(not_found: NotFound) -> Text {
  printf.replace_control_chars(match not_found {
    :device(name) => "not found: device {name}"
    :channel(name) => "not found: channel {name}"
  })
}

// Scripts read the report, so its times have one form whatever the options.
fn timestamp(millis: Millis) -> Text { TimeForm.rfc3339.write(millis) }
