import ./views/team_cards { TeamCards }
import ./views/top_bar { TopBar }

view Page() {
  <main class="console">
    <TopBar/>
    <TeamCards/>
  </main>
}
