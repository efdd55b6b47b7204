// Adds a course that's been fully measured to the files, so that later searches can reuse it.
import locale
import unicode
import widgets/toasts
import ../rules/offer { OldCourse }
import ../rules/outline { Outline }
import ../state/cabinet
import ../state/results

pub view FilingForm(shape: Outline) {
  var typed = ""
  var problem = ""

  fn submit() {
    name: Text = unicode.trim(@typed)
    if name.is_empty() {
      @problem = "Give the course a name."
    } else if cabinet.has_name(name) {
      @problem = "There's already a file with that name."
    } else {
      today = locale.local_date(Clock.now()) else panic("today is a date")
      cabinet.file_course(OldCourse { name, year: today.year, outline: shape })
      results.choose(name)
      toasts.show("{name} is in your files.", kind: :success)
    }
  }

  if cabinet.courses.any(filed => filed.outline == shape) { return }
  <form on.submit={submit()}>
    <input
      aria-label="Name for the new course"
      placeholder="Name it to keep it"
      maxlength="40"
      value={edit @typed}
      on.input={@problem = ""}
    />
    <button class="primary">"Add to files"</button>
    if not @problem.is_empty() { <small class="danger" role="alert">{@problem}</small> }
  </form>
}
