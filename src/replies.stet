// The text of replies. A reply is any number of rows, and then a line that begins with OK or ERR.
import error
import ./archive { Vintage }
import ./figures { Figure, Number }
import ./rejection { Rejection }
import ./runs { Step }

pub fn ok(details: Str) -> Text { "OK {details}\n" }

pub fn rejected(reason: Rejection) -> Text { "ERR {reason.name} {reason.explanation}\n" }

pub fn unsaved(failure: error.Error) -> Text {
  if failure.had_no_effect() {
    "ERR unsaved the server can't save that now, and nothing has changed\n"
  } else {
    "ERR unsure that may or may not have been saved\n"
  }
}

pub fn vintage_rows(vintages: [Vintage]) -> Text {
  vintages.map(vintage => "{figure_words(vintage.figure)} {vintage.published}\n").join("")
}

pub fn step_words(number: Size, step: Step) -> Text { "step={number} date={step.view.date()}" }

fn figure_words(figure: Figure) -> Text {
  "{figure.series} {figure.period} {number_word(figure.value)}"
}

fn number_word(number: Number) -> Text { number.text().without_trailing_zeros() }
