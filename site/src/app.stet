import ./views/journey_map { JourneyMap }
import ./views/top_bar { TopBar }

view Page() {
  <main class="console">
    <TopBar/>
    <JourneyMap/>
  </main>
}
