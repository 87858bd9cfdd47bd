must be proved

import site
import widgets/dialog
import ./parts/announcer { Announcer }
import ./parts/navigation { Masthead }
import ./parts/voice { BrowserVoice, Voice }
import ./rules/roster
import ./screens/drill_screen { DrillScreen }
import ./screens/invitation { InvitationScreen }
import ./screens/learners_screen { LearnersScreen }
import ./screens/ranking_screen { RankingScreen }
import ./screens/report_screen { ReportScreen }
import ./screens/survey_screen { SurveyScreen }
import ./screens/table_screen { TableScreen }

// The page has no routes, so it works from any folder of any static host.
const config = site.Config { base: "./" }

// On every screen, a learner's answers are only deleted or replaced once someone has agreed to it.
claim before roster.Roster.remove(_, _, _) { dialog.confirm returned true }
claim before roster.Roster.replace_answers(_, _) { dialog.confirm returned true }

with Voice = BrowserVoice {}

view Page() {
  <Masthead/>
  if invitation.offered is some(packed) {
    <InvitationScreen packed={packed}/>
  } else {
    <ChosenScreen/>
  }
  <Announcer/>
  <dialog.ConfirmDialog/>
}

view ChosenScreen() {
  match navigation.place {
    :questions => <SurveyScreen/>
    :ranking => <RankingScreen/>
    :drill => <DrillScreen/>
    :table => <TableScreen/>
    :surprises => <ReportScreen/>
    :learners => <LearnersScreen/>
  }
}
