import site
import ./parts/announcer { Announcer }
import ./screens/survey_screen { SurveyScreen }

// The page has no routes, so it works from any folder of any static host.
const config = site.Config { base: "./" }

view Page() {
  <header class="masthead">
    <p class="name">"Which Operator Goes First"</p>
  </header>
  <SurveyScreen/>
  <Announcer/>
}
