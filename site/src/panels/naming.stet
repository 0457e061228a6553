// The field in which she names a sign, and what she's told about her guess.
import widgets/combobox { Combobox }
import ../guessing { Attempt }
import ../journal
import ../rules/directory { as_lettered }
import ../trip

const most_suggestions = 6

// This is longer than any name, and short enough to quote back to her on one line.
const most_quoted = 24

pub view Naming() {
  var typed = ""
  live wanted = as_lettered(@typed)
  live matches = journal.road.names().filter(name => @wanted != "" and name.contains(@wanted))

  <form on.submit={guessing.offer(@typed)}>
    <Combobox
      id="name-on-sign"
      aria-label="Name on the sign"
      placeholder="What did it say?"
      autocomplete="off"
      no_options=""
      text={@typed}
      options={@matches[..min(@matches.size, most_suggestions)]}
      on.input={@typed = value}
      on.pick={
        @typed = value
        guessing.offer(@typed)
      }
    >
      view row(name) { {name} }
    </Combobox>
    <button class="primary" disabled={@typed.is_blank()}>"Try it"</button>
  </form>
  <p role="status" class.wrong={guessing.attempt is not none}>
    if guessing.attempt is some(attempt) {
      {objection(attempt, trip.layer.remains)}
    } else {
      "Each pair of bolt holes held one letter. Only one name in the directory fits."
    }
  </p>
}

fn objection(attempt: Attempt, remains: [u8?]) -> Text {
  name = attempt.name
  match attempt.verdict {
    :right => ""
    :unlisted if name.size > most_quoted =>
      "The county directory has no {name.first_bytes(most_quoted)}…"
    :unlisted => "The county directory has no {name}."
    :wrong_length if name.size > remains.size => "{name} is too long for this sign."
    :wrong_length => "{name} is too short for this sign."
    :clash(at) =>
      "{name} has {describe(name[at])} where the wall has {describe(remains[at] else '_')}."
  }
}

fn describe(letter: u8) -> Text {
  if letter == ' ' { "a gap" } else { "“{Char(letter)}”" }
}
