import widgets/toasts
import ./panels/plan_panel { PlanPanel }
import ./panels/readings_panel { ReadingsPanel }
import ./panels/yarn_panel { YarnPanel }
import ./panels/gauge_panel { GaugePanel }
import ./panels/pattern_panel { PatternPanel }
import ./panels/pin_panel { PinPanel }
import ./project
import ./stage/stage { Stage }
import ./stage/strokes { CanvasWords, Words }

with Words = CanvasWords {}

view Page() {
  <main class="light">
    <header class="masthead">
      <h1>"The Year in Yarn"</h1>
      <p>"A row for every day’s temperature, knitted from the yarn you already have."</p>
    </header>
    if project.is_save_unreadable {
      <p class="alert warning unreadable" role="alert">
        "Your saved project couldn't be read"
        if project.is_sample_standing_in { ", so this is the sample" }
        ". Your next change will replace what was saved."
      </p>
    }
    <Stage/>
    <div class="workbench">
      <div><ReadingsPanel/><YarnPanel/><GaugePanel/></div>
      <div>
        <PlanPanel/>
        <PinPanel/>
        if project.planned is some(scarf) {
          <PatternPanel scarf={scarf} year={project.calendar} units={project.units}/>
        }
      </div>
    </div>
    <toasts.ToastList/>
  </main>
}
