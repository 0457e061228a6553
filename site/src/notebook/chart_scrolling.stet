// Showing what she has chosen on the chart. In a short window, it would be just out of sight below.
import ../choosing
import ../dating

// The chart's parts take their ids from here. They're listed from the top down.
pub const miles_id = "miles"
pub const record_id = "bar-record"
pub const career_id = "career"
pub const first_place_id = "career-place-0"

pub fn show_record() { Window.scroll_into_view(record_id) }

// The record is between the miles and the career, so it comes into sight with them.
pub fn show_record_and_career() {
  if choosing.career is none {
    show_record()
    return
  }

  // Under a photograph, a phone has room for just the career's first row.
  Window.scroll_into_view(if dating.clipped is none { career_id } else { first_place_id })

  // If that went so far as to hide some of the miles, this comes back.
  Window.scroll_into_view(miles_id)
}
