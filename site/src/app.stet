import widgets/toasts
import ./game
import ./views/desk { Desk }
import ./views/dictation { Dictation }
import ./views/finished { Finished }

view Page() {
  <div id="top" class="office light">
    <header><h1>"Take a Letter"</h1></header>
    <main>
      match game.screen {
        :desk => <Desk/>
        :dictation(assignment) => <Dictation assignment={assignment}/>
        :finished(sheet) => <Finished sheet={sheet}/>
      }
    </main>
    <toasts.ToastList/>
  </div>
}
