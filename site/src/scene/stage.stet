// The office, with the boss's speech bubble along the top.
import ./boss { Boss, Mood }
import ./room { Room }
import ./typist_at_desk { Activity, TypistAtDesk }

// A narrow stage crops the sides of the room, so both people keep to its middle.
pub view Stage(mood: Mood, activity: Activity, calendar: Str, children: view()) {
  <div class="stage">
    <div class="bubble">children()</div>
    <svg
      viewBox="0 0 1200 280"
      preserveAspectRatio="xMidYMax slice"
      role="img"
      aria-label="Mr Bellows {mood.description}. Miss Pym {activity.description}."
    >
      <Room calendar={calendar}/>
      <TypistAtDesk activity={activity}/>
      <Boss mood={mood}/>
    </svg>
  </div>
}
