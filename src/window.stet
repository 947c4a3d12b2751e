// Windows of time, such as those that gaps and overlaps take up.
import ./coverage { Seam }
import ./inbox { Upload }

// Milliseconds since 1970, from `start` up to but not including `end`.
pub data Window { start: Int, end: Int }

pub fn Window.has(self, time: Int) -> Bool { @start <= time < @end }

// Whether the two share a moment.
pub fn Window.meets(self, other: Window) -> Bool { max(@start, other.start) < min(@end, other.end) }

// Returns all of an overlap, or a gap's missing time. That begins when the next sample was due,
// going by the first log that the gap's line names.
pub fn of_seam(seam: Seam, uploads: [Upload]) -> Window {
  claim every time: Int {
    (result.start <= time < result.end)
      == (is_missing(time, seam, uploads) or is_overlapped(time, seam))
  }

  first_named = match seam.place {
    :between(earlier, _) => earlier
    :inside(upload) => upload
  }

  match seam.kind {
    :gap => Window { start: seam.start + uploads[first_named].log.interval, end: seam.end }
    :overlap => Window { start: seam.start, end: seam.end + 1 }
  }
}

// Whether the seam is a gap, and `time` is in its missing time.
pub spec fn is_missing(time: Int, seam: Seam, uploads: [Upload]) -> Bool {
  upload = match seam.place {
    :between(first, _) | :inside(first) => first
  }

  seam.kind == :gap
    and upload < uploads.size
    and time - seam.start >= uploads[upload].log.interval
    and time < seam.end
}

pub spec fn is_overlapped(time: Int, seam: Seam) -> Bool {
  seam.kind == :overlap and seam.start <= time <= seam.end
}
