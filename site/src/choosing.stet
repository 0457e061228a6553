// The bar that she has chosen on the chart, and its business's career. The choice is kept while she
// turns to another page of the notebook.
import ./journal
import ./rules/bars { Bar }
import ./rules/careers { career_of }
import ./rules/simulation { Place }

var chosen: Place? = none

pub live chosen_bar = journal.bars.first_where(bar => bar.place == @chosen)

pub live career = if @chosen_bar is some(bar) {
  career_of(journal.bars, bar.stay.business)
} else {
  none
}

pub fn choose(bar: Bar) { @chosen = bar.place }

pub fn clear() { @chosen = none }

pub fn is_chosen(bar: Bar) -> Bool { @chosen == bar.place }

// Whether this is another bar of the chosen one's business.
pub fn is_same_business(bar: Bar) -> Bool { not is_chosen(bar) and @career?.bars.has(bar) == true }
