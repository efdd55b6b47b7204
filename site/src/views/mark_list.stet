// The chosen course's kilometer and mile marks, in running order.
import ../rules/distance { exact }
import ../rules/marks { Mark, riding_for }
import ../rules/offer { Offer }
import ../state/results
import ./wording { mark_directions, riding_text }

pub view MarkList(made: Offer) {
  live all = results.marks_of(made)
  live riding = riding_for(results.ground, @all)

  <section class="marks" tabindex="-1">
    <header>
      <h3>"Marks' riding"</h3>
      <b class="riding-total">{riding_text(@riding)}</b>
    </header>
    if @all.is_empty() {
      <p class="muted">"This race finishes before its first mark."</p>
      return
    }
    if @riding.is_provisional {
      <p class="muted">"A block's reading may move these marks, so they can't be set yet."</p>
    }
    <ol>
      for mark in @all key mark.stone.name() {
        <MarkItem made={made} mark={mark}/>
      }
    </ol>
  </section>
}

view MarkItem(made: Offer, mark: Mark) {
  <li tabindex="-1">
    <div class="mark-name">
      <b>{mark.stone.name()}</b>
      if mark.stone.unit == :mile { " ({exact(mark.stone.run_cm)})" }
      " · {results.ground.town.street(mark.at.way)}"
      if made.outline.laps > 1 { " · " <span class="lap">"lap {mark.lap}"</span> }
    </div>
    <p>{mark_directions(results.ground, made, mark)}</p>
    if mark.status == :ready {
      <button
        class="small"
        aria-label="I've set it: {mark.stone.name()}"
        on.click={results.record_nail(made, mark.at)}
      >
        "I've set it"
      </button>
    } else {
      <span
        class="badge"
        class.success={mark.status == :set}
        class.warning={mark.status == :provisional}
      >
        {mark.status.label}
      </span>
    }
  </li>
}
