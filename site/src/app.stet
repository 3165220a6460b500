import widgets/toasts
import ./views/journey_map { JourneyMap }
import ./session
import ./views/pager { Pager }
import ./views/team_panel { TeamPanel }
import ./views/top_bar { TopBar }

view Page() {
  <main class="console">
    <TopBar/>
    <Pager/>
    <JourneyMap/>
    <TeamPanel service={session.selected}/>
    <toasts.ToastList/>
  </main>
}
