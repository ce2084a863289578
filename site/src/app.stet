import ./game
import ./views/title { Title }

view Page() {
  <div id="top" class="office light">
    <header><h1>"Take a Letter"</h1></header>
    <main>
      match game.screen {
        :title | :desk => <Title/>
      }
    </main>
  </div>
}
