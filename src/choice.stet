// Narrows the stitched series down to what the user asked for.
import ./inbox { Upload }
import ./series { Series }
import ./window { Window }

// An empty list of names allows any.
pub data Choice { devices: List<Text>, channels: List<Text>, window: Window }

// A name that was asked for, and that no series has.
pub type NotFound = device(Text) | channel(Text)

// Lists each unknown name once, devices first, in the order given.
pub fn Choice.not_found(self, all_series: [Series]) -> List<NotFound> {
  var unknown = List<NotFound>()
  for name in @devices {
    if not all_series.any(one => one.device == name) { unknown.push_unique(:device(name)) }
  }

  for name in @channels {
    if not all_series.any(one => one.channel == name) { unknown.push_unique(:channel(name)) }
  }

  unknown
}

// Returns the chosen series, in the same order, with just what they have in the window.
pub fn Choice.apply(self, take all_series: List<Series>, uploads: [Upload]) -> List<Series> {
  all_series.retain(one => allows(@devices, one.device) and allows(@channels, one.channel))
  for edit one in all_series {
    one.readings.retain(reading => @window.has(reading.time))
    one.conflicts.retain(conflict => @window.has(conflict.time))
    one.seams.retain(seam => @window.meets(window.of_seam(seam, uploads)))
  }

  all_series
}

fn allows(names: [Text], name: Str) -> Bool { names.is_empty() or names.has(name) }
