import ./scene/stage { Stage }

view Page() {
  <div class="office light">
    <header><h1>"Take a Letter"</h1></header>
    <main>
      <Stage mood={:waiting} activity={:reading} calendar="Monday">
        "You must be the new secretary. I talk, you scribble, Miss Pym types. Do keep up."
      </Stage>
    </main>
  </div>
}
