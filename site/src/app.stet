import icons { Icon }
import widgets/dialog { ConfirmDialog }
import widgets/tabs
import widgets/toasts { ToastList }
import ./state/cabinet
import ./state/race
import ./state/results
import ./views/course_card { CourseCard }
import ./views/files { FileTable }
import ./views/finalists { Finalists, RuledOut }
import ./views/limit_fields { LimitFields }
import ./views/notebook_card { NotebookCard }
import ./views/race_form { ClosureFields, DistanceFields, StartFields }
import ./views/street_plan { StreetPlan }

table Tab   | label: Str {
  finalists | "Finalists"
  files     | "Your files"
}

var showing = Tab.finalists

view Page() {
  <div class="desk">
    <header>
      <span class="logo"><Icon name={icons.route}/></span>
      <hgroup>
        <h1>"Measured Course Finder"</h1>
        <p>"Roadwork on the route? Find a course in what you've already measured."</p>
      </hgroup>
    </header>
    <main>
      if cabinet.is_unreadable {
        <p class="alert danger unreadable" role="alert">
          "Your saved notebook couldn't be read, so your own measurements and courses are left out. "
          "If you record anything, a new one is begun, and the old text is kept in this browser's "
          "storage as “notebook.unread”."
        </p>
      }
      <aside class="card panel race" aria-label="The race">
        <DistanceFields/>
        <StartFields/>
        <ClosureFields/>
        <LimitFields/>
      </aside>
      <div class="middle">
        <StreetPlan shows_files={@showing == :files}/>
        <Lists/>
      </div>
      <Detail/>
    </main>
    <ToastList/>
    <ConfirmDialog/>
  </div>
}

view Lists() {
  <div class="card lists">
    <tabs.Tabs
      id="lists"
      aria-label="Lists"
      items={Tab.all}
      selected={@showing}
      on.select={@showing = value}
    >
      view label(tab) { {tab.label} }
    </tabs.Tabs>
    <tabs.Panel id="lists" class="panel">
      if @showing == :files {
        <FileTable/>
      } else {
        <Finalists/>
        <RuledOut/>
      }
    </tabs.Panel>
  </div>
}

view Detail() {
  if @showing == :files {
    <NotebookCard/>
  } else if results.chosen is some(made) and race.request is some(request) {
    <CourseCard made={made} wanted_cm={request.wanted_cm}/>
  } else {
    <p class="card empty">
      "When a course fits, its changes and the measuring it needs show here."
    </p>
  }
}
