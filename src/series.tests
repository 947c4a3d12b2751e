import ./monitor { Recording }
import ./sensor_log { Millis }

// Every upload that begins and ends on one of four seconds, at each of two intervals.
fn small_uploads() -> List<Upload> {
  var uploads = List<Upload>()
  for first in 0..4 {
    for last in first..4 {
      for interval in [500, 1000] {
        recording = Recording { interval, samples: [(1000 * first, [0]), (1000 * last, [0])] }
        uploads.push(Upload { source: "", log: sensor_log.decode(recording.encode()) })
      }
    }
  }

  uploads
}

// Each has where its missing or shared time begins, too, which a window and the table go by.
fn seam_spans(uploads: [Upload]) -> List<(Millis, Millis, Text, Int)> {
  assemble(uploads)[0].seams
    .map(seam => {
      (seam.start, seam.end, "{seam.kind}", window.of_seam(seam, uploads).start)
    })
    .sorted()
}

test "the gaps, their missing time and the overlaps don't depend on the mailbox's order" {
  uploads = small_uploads()
  for a in uploads {
    for b in uploads {
      for c in uploads {
        // These two swaps lead to every order.
        expect seam_spans([b, a, c]) == seam_spans([a, b, c])
        expect seam_spans([a, c, b]) == seam_spans([a, b, c])
      }
    }
  }
}
