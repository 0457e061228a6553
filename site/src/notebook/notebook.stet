// Her notebook, which lies open on the passenger seat.
import widgets/tabs
import ../keys
import ../rules/people { Chapter }
import ./chart { ChartPage }
import ./history { FamilyHistory }
import ./references { Directory, RoofGuide }
import ./shoebox { Shoebox }

pub table Section | label: Str {
  family          | "Family"
  directory       | "Directory"
  roofs           | "Roofs"
  chart           | "Chart"
  shoebox         | "Shoebox"
}

var section = Section.family

pub fn open_at(page: Section) { @section = page }

pub action turn_to(chapter: Chapter) {
  restart if running

  @section = :family
  await next_draw()
  Window.scroll_into_view("chapter-{chapter.name}")
}

// Its children go along the bottom edge.
pub view Notebook(children: view()) {
  <aside class="notebook light" aria-label="Notebook" tabindex="-1">
    <tabs.Tabs
      id="notebook"
      aria-label="Notebook"
      items={Section.all}
      selected={@section}
      on.select={@section = value}
      on.keydown={if event.key is "ArrowLeft" | "ArrowRight" { keys.keep_arrows(event) }}
    >
      view label(tab) { {tab.label} }
    </tabs.Tabs>
    <tabs.Panel
      id="notebook"
      class="leaf"
      key={@section}
      on.keydown={
        if event.target_is_self and event.key is "ArrowUp" | "ArrowDown" { keys.keep_arrows(event) }
      }
    >
      match @section {
        :family => <FamilyHistory/>
        :directory => <Directory/>
        :roofs => <RoofGuide/>
        :chart => <ChartPage/>
        :shoebox => <Shoebox/>
      }
    </tabs.Panel>
    <footer>children()</footer>
  </aside>
}
