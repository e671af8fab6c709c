// Lemmas for the proof that adding up a strip's runs counts each millimeter once.
part of standing

proof fn each_run_is_alone(strip: Strip) {
  claim every run in strip.runs {
    run.stretch.to_mm <= strip.length_mm
      and every mm in run.stretch.from_mm..run.stretch.to_mm { strip.at(mm) == run.standing }
  }

  prove every j in 0..strip.runs.size {
    every i in 0..j { strip.runs[i].stretch.to_mm <= strip.runs[j].stretch.from_mm }
  }
}

proof fn count_over_run(strip: Strip, start: Int, end: Int, standing: Standing, since: Int) {
  require 0 <= start <= end
  require every mm in start..end { strip.at(mm) == standing }
  claim every grade: Rating {
    strip.count_graded(grade, end)
      == strip.count_graded(grade, start) + if standing.grade == grade { end - start } else { 0 }
  }

  claim strip.count_overdue(since, end)
    == strip.count_overdue(since, start) + if standing.last_seen < since { end - start } else { 0 }

  if start < end { count_over_run(strip, start, end - 1, standing, since) }
}
