// The year that she has relit, if any.
import ./journal
import ./rules/building { Year, last_year }

// A slow double click takes half a second, and drawing the night can hold it up.
const settling_time = 700ms

// While the years are playing, each is shown for this long.
const time_per_year = 700ms

pub var year: Year? = none
pub var is_playing = false

pub live is_on = @year is not none

pub live recovered = journal.notebook.recovered_years(journal.road)

// The slider may now be where the button was, so it waits out the rest of a double click or tap.
pub live is_settling = begin.running

pub action begin(chosen: Year) {
  restart if running

  slide_to(chosen)
  await sleep(settling_time)
}

pub fn slide_to(chosen: Year) {
  @year = chosen
  @is_playing = false
}

pub fn end() {
  @year = none
  @is_playing = false
}

// Playing from the last recovered year starts again from the first.
pub fn toggle_play() {
  @is_playing = not @is_playing
  if @is_playing and next_year() is none { @year = @recovered.first() else return }
}

fn next_year() -> Year? {
  try @recovered.first_where(later => later > (@year else last_year))
}

task let_years_pass {
  run while @is_playing

  while next_year() is some(next) {
    await sleep(time_per_year)
    @year = next
  }

  @is_playing = false
}
