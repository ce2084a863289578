// How far he has got with a letter. The clock stands still during a pause.
import ../game { Assignment }
import ../rules/timetable { Timetable }

// A longer gap between frames means that the page was asleep, which shouldn't cost any words.
const longest_frame_ms = 250.0

pub helper dictation_clock(assignment: Assignment, is_paused: Bool, on.time_up) {
  var elapsed_ms = 0.0

  live timetable = Timetable(assignment.tokens, assignment.speed)
  live now = @elapsed_ms.to_int() else panic("the clock isn't a number")

  // These three count words from the start of the letter.
  pub live spoken = @timetable.spoken(@now)
  pub live fading = @timetable.fading(@now)
  pub live gone = @timetable.gone(@now)

  pub live has_finished = @timetable.has_finished_speaking(@now)
  pub live seconds_left = @timetable.time_left(@now).ceil_div(1000)

  task keep_time {
    run while not is_paused

    var last_frame = await Window.next_frame()
    while @timetable.time_left(@now) > 0 {
      frame = await Window.next_frame()
      @elapsed_ms += min(frame - last_frame, longest_frame_ms)
      last_frame = frame
    }

    on.time_up()
  }
}
