// The letter on the firm's paper, as it's being typed and after it's been marked.
import icons { Icon }
import widgets/toasts
import ../rules/layout { paragraphs, plain_text, text_of }
import ../rules/marking { Entry }
import ../rules/phrases { Day }
import ../rules/tally { tally }
import ./suggestion { ShortestSuggestion }

// How far the typist has got: the entry that she's on, and how many of its characters are down.
pub data Carriage { entry: Int = 0, characters: Int = 0 }

// `carriage` is none once she has finished.
pub view TypedLetter(day: Day, entries: [Entry], carriage: Carriage?) {
  var wants_marks = true
  live is_marked = @wants_marks and carriage is none

  <article class="sheet letter" class.marked={@is_marked} aria-label="{day.title}'s letter">
    <header>
      <p class="firm">"Bellows & Son"</p>
      <p class="motto">"Suppliers of nearly everything since 1891"</p>
    </header>
    <div class="body">
      for paragraph in paragraphs(entries) {
        if carriage is some(place) and place.entry < paragraph.from { continue }
        <p>
          for at in paragraph.from..paragraph.to {
            match carriage {
              some(place) if at > place.entry => continue
              some(place) if at == place.entry => <span class="typed striking">
                {text_of(entries[at]).first_bytes(place.characters)}
              </span>
              _ if @is_marked => <MarkedWord entry={entries[at]}/>
              else => <span class="typed">{text_of(entries[at])}</span>
            }
            " "
          }
        </p>
      }
    </div>
    if carriage is none {
      <div class="signature">
        <p>"H. Bellows"</p>
        if @is_marked {
          grade = tally(entries).grade()
          <p class="stamp {grade.name}">{grade.stamp}</p>
        }
      </div>
      <footer>
        if @is_marked { <Legend/> }
        <label><input type="checkbox" role="switch" checked={edit @wants_marks}/>"Marks"</label>
        <CopyButton entries={entries}/>
      </footer>
    }
  </article>
}

view MarkedWord(entry: Entry) {
  match entry {
    :right(_, _) => <span class="typed">{text_of(entry)}</span>
    :misread(misreading) => <span class="mark misread">
      <span class="typed">{text_of(entry)}</span>
      <ins class="said">{misreading.token.dress(misreading.token.word)}</ins>
      <span class="shortest">
        <ShortestSuggestion word={misreading.token.word} earlier={:in_letter(misreading.shortest)}/>
      </span>
    </span>
    :missed(token) => <span class="mark missed"><ins class="said">{token.text()}</ins></span>
    :extra(_, _) => <del class="typed extra">{text_of(entry)}</del>
  }
}

view Legend() {
  <p class="legend">
    <span class="said">"what he said"</span>
    <span class="shortest">"the shortest scrap that would have worked"</span>
  </p>
}

view CopyButton(entries: [Entry]) {
  <button
    class="small"
    on.click={
      if await Clipboard.write(plain_text(entries)) {
        toasts.show("The letter is copied, just as she typed it.", kind: :success)
      } else {
        toasts.show("This browser wouldn't copy it.", kind: :error)
      }
    }
  >
    <Icon name={icons.clipboard_copy}/>"Copy"
  </button>
}
