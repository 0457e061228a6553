// The shoebox, with its photographs laid out.
import ../journal
import ../rules/photographs { Photograph }
import ../scene/snapshot { Snapshot }

pub view Shoebox() {
  <div class="shoebox">
    <hgroup>
      <h2>"The shoebox"</h2>
      <p>"{journal.dated.size} of {journal.road.shoebox.size} photographs dated"</p>
    </hgroup>
    <p>"Nobody wrote a year on any of these. The roofs say where, and the signs can say when."</p>
    <ol>
      for index, photograph in journal.road.shoebox key index {
        <li>
          <header><Title index={index} photograph={photograph}/></header>
          <Snapshot subjects={photograph.subjects(journal.road.buildings)}/>
        </li>
      }
    </ol>
  </div>
}

view Title(index: Size, photograph: Photograph) {
  is_dated = journal.dated.has(photograph)

  <h3 class.dated={is_dated}>
    "No. {index + 1} · {if is_dated { photograph.dateline() } else { "Undated" }}"
  </h3>
}
