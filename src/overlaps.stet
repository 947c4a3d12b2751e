// Finds one series' overlaps. They go by stretches and not by whole logs, so that one sample from a
// wrong clock doesn't make a log cover years.
part rules/overlaps, proofs/overlaps

import ./coverage { Seam, Span }
import ./feed { Feed, SeriesId, are_all_feeds, has_samples }
import ./inbox { Upload }
import ./sensor_log { Millis, SensorLog }
import ./stretches { covers }

pub fn find(uploads: [Upload], id: SeriesId, feeds: [Feed]) -> List<Seam> {
  proved require are_all_feeds(feeds, uploads, id)

  claim every seam in result { seam.kind == :overlap }
  claim are_right(result, id, uploads)

  all_stretches = stretches_of(uploads, feeds)
  found = coverage.find_overlaps(all_stretches)

  // These are the two halves of the rule.
  proof overlaps_are_real(found, all_stretches, id, uploads)
  proof no_overlap_is_missed(found, all_stretches, id, uploads)
  found
}

fn stretches_of(uploads: [Upload], feeds: [Feed]) -> List<Span> {
  proved require every feed in feeds { feed.upload < uploads.size }
  proved require feeds.all_distinct(feed => feed.upload)

  claim result.sorted((a, b) => a.first < b.first)
  claim result.all_distinct(one => (one.upload, one.first))
  claim every one in result {
    any feed in feeds {
      feed.upload == one.upload and stretches.is_stretch(one, uploads[feed.upload].log)
    }
  }

  claim every feed in feeds {
    stretches.has_all(result, feed.upload, uploads[feed.upload].log)
  }

  var found = List<Span>()
  for feed in feeds {
    found.append(stretches.split(feed.upload, uploads[feed.upload].log))
  }

  coverage.sort_spans(edit found)
  found
}
