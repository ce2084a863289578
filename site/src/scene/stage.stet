// The office, with the boss's speech bubble along the top.
import ./boss { Boss, Mood }
import ./night { Night }
import ./room { Room }
import ./typist_at_desk { Activity, TypistAtDesk }

// A narrow stage crops the sides of the room, so both people keep to its middle.
pub view Stage(
  mood: Mood,
  activity: Activity,
  calendar: Str,
  children: view(),
  is_night: Bool = false,
) {
  setting = if is_night { "The office is dark but for one lamp. " } else { "" }

  <div class="stage" class.night={is_night}>
    <div class="bubble">children()</div>
    <svg
      viewBox="0 0 1200 280"
      preserveAspectRatio="xMidYMax slice"
      role="img"
      aria-label="{setting}Mr Bellows {mood.description}. Miss Pym {activity.description}."
    >
      <Room calendar={calendar}/>
      if is_night { <Night/> }
      <TypistAtDesk activity={activity}/>
      <Boss mood={mood}/>
    </svg>
  </div>
}
