// The shoebox, and the photograph from it that's clipped to the chart.
import icons { Icon }
import ../dating
import ../journal
import ../panels/windshield
import ../relight
import ../rules/dates
import ../rules/nights
import ../rules/photographs { Photograph }
import ../scene/snapshot { Snapshot }
import ./notebook

fn tally() -> Text {
  "{journal.dated.size} of {journal.road.shoebox.size} photographs dated"
}

pub view Shoebox() {
  task find_her_place {
    index = dating.clipped else return
    Window.scroll_into_view("photograph-{index}")
  }

  <div class="shoebox">
    <hgroup><h2>"The shoebox"</h2><p>{tally()}</p></hgroup>
    <p>"Nobody wrote a year on any of these. The roofs say where, and the signs can say when."</p>
    <ol>
      for index, photograph in journal.road.shoebox key index {
        <li id="photograph-{index}">
          <header>
            <Title index={index} photograph={photograph}/>
            <button
              id="clip-{index}"
              class="small"
              aria-label="Clip to the chart: No. {index + 1}"
              on.click={clip_to_chart(index)}
            >
              <Icon name={icons.paperclip}/>"Clip to the chart"
            </button>
          </header>
          <Snapshot subjects={photograph.subjects(journal.road.buildings)}/>
          if journal.dated.has(photograph) { <Relight photograph={photograph}/> }
        </li>
      }
    </ol>
  </div>
}

fn clip_to_chart(index: Size) {
  dating.clip_on(index)
  notebook.open_at(:chart)
  Window.focus("clipped")
  Window.scroll_to("notebook")
}

fn put_back(index: Size) {
  dating.unclip()
  notebook.open_at(:shoebox)
  Window.focus("clip-{index}")
  Window.scroll_into_view("photograph-{index}")
}

pub view Clipped(index: Size) {
  photograph = journal.road.shoebox.get(index) else return
  is_dated = journal.dated.has(photograph)

  <section id="clipped" class="clipped" aria-label="Photograph {index + 1}" tabindex="-1">
    <header>
      <Title index={index} photograph={photograph}/>
      <button class="small ghost" on.click={put_back(index)}>"Put it back"</button>
    </header>
    <Snapshot subjects={photograph.subjects(journal.road.buildings)}/>
    if is_dated {
      <Relight photograph={photograph}/>
    } else {
      <form on.submit={dating.offer()}>
        <input
          aria-label="Year of the photograph"
          placeholder="What year was it?"
          inputmode="numeric"
          autocomplete="off"
          value={dating.typed}
          on.input={dating.enter(value)}
        />
        <button class="primary">"Date it"</button>
      </form>
    }
    <p
      role="status"
      class.refused={not is_dated and dating.verdict is some(:not_a_year | :ruled_out(_))}
    >
      if is_dated {
        "That recovers {photograph.year}. {tally()}."
      } else if dating.verdict is some(verdict) {
        {dates.explain(journal.road, photograph, verdict)}
      } else {
        "Find these roofs, and read their walls until your notes leave just one year."
      }
    </p>
  </section>
}

view Title(index: Size, photograph: Photograph) {
  is_dated = journal.dated.has(photograph)

  <h3 class.dated={is_dated}>
    "No. {index + 1} · {if is_dated { photograph.dateline() } else { "Undated" }}"
  </h3>
}

view Relight(photograph: Photograph) {
  <button
    class="relight"
    on.click={
      relight.go_to(nights.of_photograph(photograph))
      windshield.bring_into_sight()
    }
  >
    <Icon name={icons.moon_star}/>"Relight {photograph.year} at mile {photograph.middle() + 1}"
  </button>
}
