// Narrows the stitched series down to what the user asked for.
import ./coverage { Seam }
import ./inbox { Upload }
import ./series { Series }
import ./window { Window }

// An empty list of names allows any.
pub data Choice { devices: List<Text>, channels: List<Text>, window: Window }

// A name that was asked for, and that no series has.
pub type NotFound = device(Text) | channel(Text)

// Lists each unknown name once, devices first, in the order given.
pub fn Choice.not_found(self, all_series: [Series]) -> List<NotFound> {
  claim every name: Text {
    result.has(:device(name))
      == (@devices.has(name) and every one in all_series { one.device != name })
  }

  claim every name: Text {
    result.has(:channel(name))
      == (@channels.has(name) and every one in all_series { one.channel != name })
  }

  claim result.all_distinct(name => name)

  var unknown = List<NotFound>()
  for name in @devices {
    if not all_series.any(one => one.device == name) { unknown.push_unique(:device(name)) }
  }

  for name in @channels {
    if not all_series.any(one => one.channel == name) { unknown.push_unique(:channel(name)) }
  }

  unknown
}

// Returns the chosen series, in the same order, with just what they have in the window.
pub fn Choice.apply(self, take all_series: List<Series>, uploads: [Upload]) -> List<Series> {
  // It keeps all that was asked for, and nothing else.
  spec named = (old all_series).filter(one => is_named(one, self))
  claim result.size == named.size
  claim every i in 0..result.size { is_narrowed(result[i], named[i], @window, uploads) }

  // It never makes up or changes a reading, a gap, an overlap or a conflict.
  claim every kept in result {
    any whole in old all_series { is_part_of(kept, whole) }
  }

  claim if (old all_series).all(one => one.is_well_formed(uploads)) {
    every kept in result { kept.is_well_formed(uploads) }
  }

  all_series.retain(one => allows(@devices, one.device) and allows(@channels, one.channel))
  for edit one in all_series { narrow(edit one, @window, uploads) }
  all_series
}

fn narrow(edit series: Series, to: Window, uploads: [Upload]) {
  claim is_narrowed(series, old series, to, uploads)
  claim if (old series).is_well_formed(uploads) { series.is_well_formed(uploads) }

  series.readings.retain(reading => to.has(reading.time))
  series.conflicts.retain(conflict => to.has(conflict.time))
  series.seams.retain(seam => is_relevant(seam, to, uploads))
}

fn is_relevant(seam: Seam, to: Window, uploads: [Upload]) -> Bool {
  claim result == reaches(seam, to, uploads)

  extent = window.of_seam(seam, uploads)
  spec first = max(to.start, extent.start)
  prove if first < extent.end {
    window.is_missing(first, seam, uploads) or window.is_overlapped(first, seam)
  }

  to.meets(extent)
}

fn allows(names: [Text], name: Str) -> Bool { names.is_empty() or names.has(name) }

spec fn is_named(series: Series, choice: Choice) -> Bool {
  (choice.devices.size == 0 or choice.devices.has(series.device))
    and (choice.channels.size == 0 or choice.channels.has(series.channel))
}

spec fn is_narrowed(kept: Series, whole: Series, to: Window, uploads: [Upload]) -> Bool {
  kept.device == whole.device
    and kept.channel == whole.channel
    and kept.readings == whole.readings.filter(one => to.start <= one.time < to.end)
    and kept.conflicts == whole.conflicts.filter(one => to.start <= one.time < to.end)
    and kept.seams == whole.seams.filter(seam => reaches(seam, to, uploads))
}

spec fn reaches(seam: Seam, to: Window, uploads: [Upload]) -> Bool {
  any time in to.start..to.end {
    window.is_missing(time, seam, uploads) or window.is_overlapped(time, seam)
  }
}

spec fn is_part_of(kept: Series, whole: Series) -> Bool {
  kept.device == whole.device
    and kept.channel == whole.channel
    and (every one in kept.readings { whole.readings.has(one) })
    and (every one in kept.conflicts { whole.conflicts.has(one) })
    and every one in kept.seams { whole.seams.has(one) }
}
