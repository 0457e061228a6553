// The photograph that she has clipped to the chart, and trying a year for it. All this is kept
// while she turns to another page of the notebook, or drives off to read a wall.
import ./journal
import ./rules/dates { YearVerdict, confirm_year, judge_year, read_year }

// Its place in the shoebox.
pub var clipped: Size? = none
var told: YearVerdict? = none
pub var typed = ""

pub live entered = read_year(@typed)

// Once she reads a sign that changes the answer, the old one goes.
pub live verdict = if @clipped is some(index)
    and @told == judge_year(journal.road, journal.notebook, journal.road.shoebox[index], @entered) {
  @told
} else {
  none
}

pub fn clip_on(index: Size) {
  if index != @clipped { enter("") }
  @clipped = index
}

pub fn unclip() {
  @clipped = none
  enter("")
}

pub fn enter(text: Str) {
  @typed = text
  @told = none
}

pub fn offer() {
  index = @clipped else return
  @told = judge_year(journal.road, journal.notebook, journal.road.shoebox[index], @entered)
  journal.date(confirm_year(journal.road, journal.notebook, index, @entered) else return)
  enter("")
}
