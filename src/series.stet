// Sorts the uploads' readings into one series for each device and channel.
import ./coverage { Kind, Seam }
import ./feed { Feed, SeriesId, are_all_feeds, has_samples }
import ./gaps
import ./inbox { Upload }
import ./overlaps
import ./readings
import ./stitch { Conflict, Reading, Stitched }
import ./window

pub data Series {
  device: Text,
  channel: Text,
  readings: List<Reading>,
  conflicts: List<Conflict>,
  seams: List<Seam>,
}

// Returns the series in order of device and then channel.
pub fn assemble(uploads: [Upload]) -> List<Series> {
  // There's one series for each device and channel that has a sample, and no other.
  claim result.strictly_sorted((a, b) => (a.device, a.channel) < (b.device, b.channel))
  claim every entry in uploads {
    entry.log.times.is_empty() or every named in entry.log.channels {
      any series in result {
        series.device == entry.log.device and series.channel == named.name
      }
    }
  }

  claim every series in result { is_sampled(series, uploads) }

  // Each has the readings, the gaps and the overlaps of its own device and channel.
  claim every series in result { follows_the_rules(series, uploads) }

  // The table relies on this.
  claim every series in result { series.is_well_formed(uploads) }

  feeds = feed.by_series(uploads)
  feeds.keys().sorted().map(id => series_of(uploads, id, feeds[id]))
}

fn series_of(uploads: [Upload], id: SeriesId, feeds: [Feed]) -> Series {
  proved require feeds.size > 0 and are_all_feeds(feeds, uploads, id)

  claim result.id() == id
  claim is_sampled(result, uploads)
  claim follows_the_rules(result, uploads)
  claim result.is_well_formed(uploads)

  stitched = readings.find(uploads, id, feeds)
  seams = overlaps.find(uploads, id, feeds) + gaps.find(uploads, id, feeds, stitched)
  Series {
    device: id.0,
    channel: id.1,
    readings: take stitched.readings,
    conflicts: take stitched.conflicts,
    seams,
  }
}

// Each of these rules has a file in rules/.
spec fn follows_the_rules(series: Series, uploads: [Upload]) -> Bool {
  opaque
  readings.are_right(series.stitched(), series.id(), uploads)
    and gaps.are_right(series.seams_of(:gap), series.id(), uploads)
    and overlaps.are_right(series.seams_of(:overlap), series.id(), uploads)
}

spec fn Series.id(self) -> SeriesId { (@device, @channel) }

spec fn Series.stitched(self) -> Stitched {
  Stitched { readings: @readings, conflicts: @conflicts }
}

spec fn Series.seams_of(self, kind: Kind) -> [Seam] { @seams.filter(seam => seam.kind == kind) }

// The readings are in order, and each gap has some missing time.
pub spec fn Series.is_well_formed(self, uploads: [Upload]) -> Bool {
  opaque
  stitch.is_rising(@readings) and every seam in @seams {
    if seam.kind == :gap { window.is_missing(seam.end - 1, seam, uploads) }
  }
}

spec fn is_sampled(series: Series, uploads: [Upload]) -> Bool {
  opaque
  any entry in uploads { has_samples(entry.log, series.id()) }
}
