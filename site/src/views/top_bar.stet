// The title, and how the week is going.
import icons { Icon }
import widgets/dialog
import ../game
import ../rules/career { Week }
import ../rules/phrases { Day }
import ../rules/tally { dollars }
import ../sound

pub view TopBar() {
  <header>
    <h1>"Take a Letter"</h1>

    // Elsewhere the pay would give away a letter that's still being typed.
    if game.screen is :desk and game.career.week is some(week) and week.today() is some(today) {
      <WeekSoFar week={week} today={today}/>
      <button class="ghost" on.click={await resign(week)}>"Resign"</button>
    }
    if game.screen is :desk {
      <button class="ghost night-school" on.click={game.go_to_night_school()}>
        <Icon name={icons.moon}/>"Night school"
      </button>
    }
    <button
      class="ghost icon"
      aria-label="Mute"
      aria-pressed={sound.is_muted}
      on.click={sound.toggle()}
    >
      <Icon name={if sound.is_muted { icons.volume_x } else { icons.volume_2 }}/>
    </button>
  </header>
}

view WeekSoFar(week: Week, today: Day) {
  live earned = week.daily_cents()

  <ol aria-label="This week">
    for day in Day.all {
      <li aria-current={if day == today { some("step") } else { none }}>
        {day.title.first_bytes(3)}
        if @earned.get(Int(day)) is some(cents) { " "<b>{dollars(cents)}</b> }
      </li>
    }
  </ol>
}

fn resign(week: Week) {
  is_sure = await dialog.confirm(
    "Resign from this week?",
    detail: "You'll lose its letters and its pay. Miss Pym keeps her notebook.",
    accept: "Walk out",
    decline: "Stay",
    is_destructive: true,
  )
  if is_sure { game.leave_week(week) }
}
