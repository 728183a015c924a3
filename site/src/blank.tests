test "at every size, a blank chart is as even as can be, and is what an apprentice starts with" {
  for frames in 12..=48 {
    for in_betweens in 1..=7 {
      chart = blank(frames, in_betweens)
      holds = chart.holds().sorted()
      expect holds.sum() == frames and holds[holds.size - 1] - holds[0] <= 1
      expect chart.drawings() == in_betweens + 2 and chart == chart.evened()

      var crowded = copy chart
      crowded.move_tick(1, travel)
      crowded.move_edge(1, frames)
      expect crowded.evened() == chart
      expect with_frames(crowded, frames) == crowded

      var draft = as_draft(crowded)
      draft.apply(:start_over)
      expect draft.chart == chart

      unset = Chart(crowded.ticks, chart.edges)
      for other in 12..=48 {
        expect with_frames(unset, other) == Chart(crowded.ticks, blank(other, in_betweens).edges)
      }
    }
  }
}
