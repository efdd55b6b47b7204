// What the measurer has added to his files, each of which can be taken out again.
import icons { Icon }
import widgets/dialog
import ../rules/distance { exact }
import ../state/cabinet
import ../wrenmouth/plan { wrenmouth }
import ./wording { end_name }

pub view NotebookCard() {
  live notes = cabinet.notes

  <article class="card panel" aria-label="Your notebook">
    <section>
      <h2>"On file"</h2>
      <p class="coverage">
        <b>"{cabinet.survey.block_cm.size} of the town's {wrenmouth.blocks.size} blocks"</b>
        " are measured. They're blue on the plan."
      </p>
    </section>
    <section>
      <h2>"Your notebook"</h2>
      if @notes.readings.size + @notes.nails.size + @notes.courses.size == 0 {
        <p class="muted">"Nothing yet. What you measure for a finalist is kept here."</p>
      }
      <ul class="list notes" tabindex="-1">
        for filed in @notes.courses key filed.name {
          <Note
            title={filed.name}
            detail="Filed in {filed.year}"
            warning="The course will leave your files, but its measurements will stay."
            on.remove={cabinet.forget_course(filed.name)}
          />
        }
        for reading in @notes.readings key reading.block {
          <Note
            title={wrenmouth.block_name(reading.block)}
            detail="Measured at {exact(reading.cm)}"
            warning="The block will need measuring again, and so will any nail that you've set on it."
            on.remove={cabinet.forget_block(reading.block)}
          />
        }
        for nail in @notes.nails key (nail.way.block, nail.way.from, nail.cm) {
          <Note
            title="Nail on {wrenmouth.street(nail.way)}"
            detail="{exact(nail.cm)} from {end_name(nail.way, nail.way.from)}"
            warning="It will need measuring again, and so will any nail that you've set on its block since."
            on.remove={cabinet.forget_nail(nail)}
          />
        }
      </ul>
    </section>
  </article>
}

view Note(title: Text, detail: Text, warning: Text, on.remove) {
  action ask() {
    skip if running

    if await dialog.confirm("Remove “{title}”?", warning, accept: "Remove", is_destructive: true) {
      await on.remove()
    }
  }

  <li>
    <div>{title}<small>{detail}</small></div>
    <button class="ghost icon small" aria-label="Remove {title}" on.click={ask()}>
      <Icon name={icons.trash_2}/>
    </button>
  </li>
}
