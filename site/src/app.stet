import widgets/dialog
import widgets/tabs
import widgets/toasts
import ./session { Screen }
import ./views/history { History }
import ./views/journey_map { JourneyMap }
import ./views/pager { Pager }
import ./views/team_panel { TeamPanel }
import ./views/top_bar { TopBar }
import ./views/trade_off { TradeOff }

view Page() {
  <main class="console">
    <TopBar/>
    <Pager/>
    <JourneyMap/>
    <tabs.Tabs
      id="screens"
      aria-label="Screens"
      items={Screen.all}
      selected={session.screen}
      on.select={session.show(value)}
    >
      view label(screen) { {screen.label} }
    </tabs.Tabs>
    <tabs.Panel id="screens">
      match session.screen {
        :team => <TeamPanel service={session.selected}/>
        :trade_off => <TradeOff/>
        :history => <History/>
      }
    </tabs.Panel>
    <dialog.ConfirmDialog/>
    <toasts.ToastList/>
  </main>
}
