import widgets/toasts
import ./panels/plan_panel { PlanPanel }
import ./panels/readings_panel { ReadingsPanel }
import ./panels/yarn_panel { YarnPanel }
import ./panels/gauge_panel { GaugePanel }
import ./panels/pattern_panel { PatternPanel }
import ./project
import ./stage/stage { Stage }
import ./stage/strokes { CanvasWords, Words }

with Words = CanvasWords {}

view Page() {
  <main class="light">
    <header class="masthead">
      <h1>"The Year in Yarn"</h1>
      <p>"A row for every day’s temperature, knitted from the yarn you already have."</p>
    </header>
    <Stage/>
    <div class="workbench">
      <div><ReadingsPanel/><YarnPanel/><GaugePanel/></div>
      <div>
        <PlanPanel/>
        if project.planned is some(scarf) { <PatternPanel scarf={scarf} year={project.calendar}/> }
      </div>
    </div>
    <toasts.ToastList/>
  </main>
}
