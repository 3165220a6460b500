import widgets/dialog
import widgets/shortcuts
import widgets/tabs
import widgets/toasts
import widgets/tooltips
import ./commands
import ./session { Screen }
import ./views/help { Help }
import ./views/history { History }
import ./views/journey_map { JourneyMap }
import ./views/pager { Pager }
import ./views/team_panel { TeamPanel }
import ./views/top_bar { TopBar }
import ./views/trade_off { TradeOff }

view Page() {
  var listener = shortcuts.Listener()

  <main
    class="console"
    on.keydown={if @listener.press(event, commands.all) is some(action) { commands.run(action) }}
  >
    <TopBar/>
    <Pager/>
    <JourneyMap/>
    <tabs.Tabs
      id="screens"
      aria-label="Screens"
      items={Screen.all}
      selected={session.screen}
      on.select={session.show(value)}
    >
      view label(screen) { {screen.label} }
    </tabs.Tabs>
    <tabs.Panel id="screens">
      match session.screen {
        :team => <TeamPanel service={session.selected}/>
        :trade_off => <TradeOff/>
        :history => <History/>
      }
    </tabs.Panel>
    if session.shows_help { <Help/> }
    <tooltips.Tooltips/>
    <dialog.ConfirmDialog/>
    <toasts.ToastList/>
  </main>
}
