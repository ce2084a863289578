import widgets/dialog
import widgets/toasts
import ./game
import ./views/desk { Desk }
import ./views/dictation { Dictation }
import ./views/finished { Finished }
import ./views/night_school { NightSchool }
import ./views/set_aside { SetAside }
import ./views/top_bar { TopBar }

view Page() {
  <div id="top" class="office light">
    <TopBar/>
    <SetAside/>
    <main>
      match game.screen {
        :desk => <Desk/>
        :dictation(assignment) => <Dictation assignment={assignment}/>
        :finished(sheet) => <Finished sheet={sheet}/>
        :reopened(sheet) => <Finished sheet={sheet} is_reopened/>
        :night_school => <NightSchool/>
      }
    </main>
    <dialog.ConfirmDialog/>
    <toasts.ToastList/>
  </div>
}
