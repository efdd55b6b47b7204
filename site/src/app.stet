import icons { Icon }
import widgets/toasts { ToastList }
import ./state/race
import ./state/results
import ./views/course_card { CourseCard }
import ./views/finalists { Finalists, RuledOut }
import ./views/limit_fields { LimitFields }
import ./views/race_form { ClosureFields, DistanceFields, StartFields }
import ./views/street_plan { StreetPlan }

view Page() {
  <div class="desk">
    <header>
      <span class="logo"><Icon name={icons.route}/></span>
      <hgroup>
        <h1>"Measured Course Finder"</h1>
        <p>"Roadwork on the route? Find a course in what you've already measured."</p>
      </hgroup>
    </header>
    <main>
      <aside class="card panel race" aria-label="The race">
        <DistanceFields/>
        <StartFields/>
        <ClosureFields/>
        <LimitFields/>
      </aside>
      <div class="middle">
        <StreetPlan/>
        <div class="card panel">
          <Finalists/>
          <RuledOut/>
        </div>
      </div>
      if results.chosen is some(made) and race.request is some(request) {
        <CourseCard made={made} wanted_cm={request.wanted_cm}/>
      } else {
        <p class="card empty">
          "When a course fits, its changes and the measuring it needs show here."
        </p>
      }
    </main>
    <ToastList/>
  </div>
}
