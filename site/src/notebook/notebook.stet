// Her notebook, which lies open on the passenger seat.
import page
import widgets/tabs
import ../keys
import ../rules/people { Chapter }
import ./chart { ChartPage }
import ./history { FamilyHistory }
import ./references { Directory, RoofGuide }
import ./shoebox { Shoebox }

pub table Section | label: Str {
  family          | "Family"
  directory       | "Directory"
  roofs           | "Roofs"
  chart           | "Chart"
  shoebox         | "Shoebox"
}

var section = Section.family

pub fn open_at(wanted: Section) { @section = wanted }

pub action turn_to(chapter: Chapter) {
  restart if running

  @section = :family
  await next_draw()
  Window.scroll_into_view("chapter-{chapter.name}")
}

// A key is also aimed at the leaf when nothing has the focus, after a control on it is disabled.
fn scroll_if_focused(event: KeyEvent) {
  if event.key is "ArrowUp" | "ArrowDown" and page.exists(".leaf:focus") { keys.keep_arrows(event) }
}

// Its children go along the bottom edge.
pub view Notebook(children: view()) {
  <aside class="notebook light" aria-label="Notebook" tabindex="-1">
    <tabs.Tabs
      id="notebook"
      aria-label="Notebook"
      items={Section.all}
      selected={@section}
      on.select={@section = value}
      on.keydown={if event.key is "ArrowLeft" | "ArrowRight" { keys.keep_arrows(event) }}
    >
      view label(tab) { {tab.label} }
    </tabs.Tabs>
    <tabs.Panel id="notebook" class="leaf" key={@section} on.keydown={scroll_if_focused(event)}>
      match @section {
        :family => <FamilyHistory/>
        :directory => <Directory/>
        :roofs => <RoofGuide/>
        :chart => <ChartPage/>
        :shoebox => <Shoebox/>
      }
    </tabs.Panel>
    <footer>children()</footer>
  </aside>
}
