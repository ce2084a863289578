import widgets/toasts
import ./game
import ./views/desk { Desk }
import ./views/dictation { Dictation }

view Page() {
  <div id="top" class="office light">
    <header><h1>"Take a Letter"</h1></header>
    <main>
      match game.screen {
        :desk => <Desk/>
        :dictation(assignment) => <Dictation assignment={assignment}/>
      }
    </main>
    <toasts.ToastList/>
  </div>
}
