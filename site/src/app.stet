import site
import widgets/dialog
import ./screens/report_screen { ReportScreen }
import ./screens/learners_screen { LearnersScreen }
import ./screens/table_screen { TableScreen }
import ./parts/announcer { Announcer }
import ./parts/navigation { Masthead }
import ./saved
import ./screens/drill_screen { DrillScreen }
import ./screens/ranking_screen { RankingScreen }
import ./screens/survey_screen { SurveyScreen }

// The page has no routes, so it works from any folder of any static host.
const config = site.Config { base: "./" }

view Page() {
  <Masthead/>
  match navigation.place {
    :questions => <SurveyScreen/>
    :ranking => <RankingScreen/>
    :drill => <DrillScreen key={saved.learner.id}/>
    :table => <TableScreen/>
    :surprises => <ReportScreen/>
    :learners => <LearnersScreen/>
  }
  <Announcer/>
  <dialog.ConfirmDialog/>
}
