// The lemmas that carry what's claimed of stretches over to the logs that they came from.
part of overlaps

// Whether `spans` are exactly the stretches of the series' logs, once each and in order of time.
spec fn are_all_stretches(spans: [Span], id: SeriesId, uploads: [Upload]) -> Bool {
  spans.sorted((a, b) => a.first < b.first)
    and spans.all_distinct(one => (one.upload, one.first))
    and (every one in spans {
      one.upload < uploads.size
        and has_samples(uploads[one.upload].log, id)
        and stretches.is_stretch(one, uploads[one.upload].log)
    })
    and every upload, entry in uploads {
      if has_samples(entry.log, id) { stretches.has_all(spans, upload, entry.log) }
    }
}

// Two stretches of one log never meet, so each overlap is between different logs.
proof fn overlaps_are_real(overlaps: [Seam], spans: [Span], id: SeriesId, uploads: [Upload]) {
  require are_all_stretches(spans, id, uploads)
  require every seam in overlaps { seam.kind == :overlap and coverage.is_real(seam, spans) }

  claim every seam in overlaps { is_real(seam, id, uploads) }
}

proof fn no_overlap_is_missed(overlaps: [Seam], spans: [Span], id: SeriesId, uploads: [Upload]) {
  require are_all_stretches(spans, id, uploads)
  require every j in 0..spans.size {
    every i in 0..j { coverage.lists_shared_time(overlaps, spans[i], spans[j]) }
  }

  claim lists_every_overlap(overlaps, id, uploads)

  prove every j in 0..uploads.size {
    every i in 0..j {
      every start: Millis {
        every end: Millis {
          if both_cover(uploads[i].log, uploads[j].log, id, start, end) {
            any seam in overlaps { seam.start <= start and end <= seam.end }
          }
        }
      }
    }
  } by {
    is_in_one_stretch(spans, id, uploads, i, start, end)
    is_in_one_stretch(spans, id, uploads, j, start, end)
  }
}

// The stretch that has the start of some time that a log covers has all of it.
proof fn is_in_one_stretch(
  spans: [Span],
  id: SeriesId,
  uploads: [Upload],
  upload: Int,
  start: Int,
  end: Int,
) {
  require are_all_stretches(spans, id, uploads), 0 <= upload < uploads.size
  require has_samples(uploads[upload].log, id), covers(uploads[upload].log, start, end)

  claim any one in spans {
    one.upload == upload and one.first <= start and end <= one.last
  }
}
