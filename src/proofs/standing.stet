// Lemmas for the proof that adding up a strip's segments counts each millimeter once.
part of standing

proof fn each_segment_is_alone(strip: Strip) {
  claim every segment in strip.segments {
    segment.stretch.to_mm <= strip.length_mm
      and every mm in segment.stretch.from_mm..segment.stretch.to_mm {
        strip.at(mm) == segment.standing
      }
  }

  prove every j in 0..strip.segments.size {
    every i in 0..j {
      strip.segments[i].stretch.to_mm <= strip.segments[j].stretch.from_mm
    }
  }
}

proof fn count_over_segment(strip: Strip, start: Int, end: Int, standing: Standing, since: Int) {
  require 0 <= start <= end
  require every mm in start..end { strip.at(mm) == standing }
  claim every grade: Rating {
    strip.count_graded(grade, end)
      == strip.count_graded(grade, start) + if standing.grade == grade { end - start } else { 0 }
  }

  claim strip.count_overdue(since, end)
    == strip.count_overdue(since, start) + if standing.last_seen < since { end - start } else { 0 }

  if start < end { count_over_segment(strip, start, end - 1, standing, since) }
}
