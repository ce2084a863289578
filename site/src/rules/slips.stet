// The ledger's pairs that she would misread with the notebook as it is now.
import ./ledger { Jotting }
import ./notebook { Notebook }
import ./tally { cents_if_right }
import ./typist { type_up }

pub data Slip { jotting: Jotting, typed: Text, times: Int, cents: Int }

pub fn slips_in(jottings: [Jotting], notebook: Notebook) -> List<Slip> {
  // Every pair that she would misread is listed once, and nothing else is.
  claim every jotting in jottings {
    type_up(jotting.scrap, notebook) == jotting.word or result.any(slip => slip.jotting == jotting)
  }

  claim every jotting: Jotting { result.count(slip => slip.jotting == jotting) <= 1 }
  claim every slip in result { is_true_slip(slip, jottings, notebook) }

  // The dearest come first, and ties go by word and then scrap.
  claim every at in 1..result.size { is_in_order(result[at - 1], result[at]) }

  var slips = List<Slip>()
  for jotting in jottings {
    if slips.any(slip => slip.jotting == jotting) { continue }
    typed = type_up(jotting.scrap, notebook)
    if typed == jotting.word { continue }
    times = jottings.count(other => other == jotting)
    cents = times * cents_if_right(jotting.word, jotting.scrap)
    slips.push(Slip { jotting, typed, times, cents })
  }

  slips.sorted_by(slip => (-slip.cents, slip.jotting.word[..], slip.jotting.scrap[..]))
}

spec fn is_true_slip(slip: Slip, jottings: [Jotting], notebook: Notebook) -> Bool {
  jottings.has(slip.jotting)
    and slip.typed == type_up(slip.jotting.scrap, notebook)
    and slip.typed != slip.jotting.word
    and slip.times == jottings.count(other => other == slip.jotting)
    and slip.cents == slip.times * cents_if_right(slip.jotting.word, slip.jotting.scrap)
}

spec fn is_in_order(first: Slip, second: Slip) -> Bool {
  if first.cents != second.cents { return first.cents > second.cents }
  if first.jotting.word != second.jotting.word { return first.jotting.word < second.jotting.word }
  first.jotting.scrap <= second.jotting.scrap
}
