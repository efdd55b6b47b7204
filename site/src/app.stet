import icons { Icon }
import ./views/street_plan { StreetPlan }

view Page() {
  <div class="desk">
    <header>
      <span class="logo"><Icon name={icons.route}/></span>
      <hgroup>
        <h1>"Measured Course Finder"</h1>
        <p>"Roadwork on the route? Find a course in what you've already measured."</p>
      </hgroup>
    </header>
    <main>
      <div class="plan-area"><StreetPlan/></div>
    </main>
  </div>
}
