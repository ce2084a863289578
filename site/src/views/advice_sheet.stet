// The notebook that would pay most for the ledger, and a button that takes it.
import ../game
import ../rules/advice { Advice }
import ../rules/notebook { Lesson }
import ../rules/tally { dollars }

pub view AdviceSheet() {
  live advice = Advice(game.notebook, game.career.ledger.jottings())
  live to_learn = @advice.to_learn()
  live to_forget = @advice.to_forget()
  live has_changes = not (@to_learn.is_empty() and @to_forget.is_empty())

  // The button goes once it's pressed, and this then takes the focus.
  <section class="sheet advice" aria-label="The advice" tabindex="-1">
    <h2>"The advice"</h2>
    <Changes title="She would learn" lessons={@to_learn}/>
    <Changes title="She would forget" lessons={@to_forget}/>
    if not @has_changes { <p role="status">"There's nothing to change."</p> }
    <div>
      <h3>"The ledger would pay"</h3>
      <dl class="figures">
        <div><dt>"With your notebook"</dt><dd>{dollars(@advice.cents_before())}</dd></div>
        if @has_changes {
          <div class="advised">
            <dt>"With the advice"</dt><dd>{dollars(@advice.cents_after())}</dd>
          </div>
        }
      </dl>
    </div>
    if @has_changes {
      <button class="primary large" on.click={game.take_advice(@advice)}>"Take the advice"</button>
    }
  </section>
}

view Changes(title: Str, lessons: [Lesson]) {
  if not lessons.is_empty() {
    <div>
      <h3>{title}</h3>
      <ul aria-label={title}>
        for lesson in lessons {
          <li>
            <span class="handwriting">{lesson.scrap}</span>
            " = "
            <span class="typewritten">{lesson.word}</span>
          </li>
        }
      </ul>
    </div>
  }
}
