// The keyboard's shortcuts.
import widgets/shortcuts { Command }
import ./rules/services { Service }
import ./session

pub type Action = play | next_hour | next_day | next_team | help

pub const all: List<Command<Action>> = [
  Command { id: :play, label: "Play or pause", keys: "p" },
  Command { id: :next_hour, label: "Pass an hour", keys: "h" },
  Command { id: :next_day, label: "Pass a day", keys: "d" },
  Command { id: :next_team, label: "Show the next team", keys: "t" },
  Command { id: :help, label: "Show this help", keys: "?" },
]

pub fn run(action: Action) {
  match action {
    :play => session.toggle_playing()
    :next_hour => session.pass(1)
    :next_day => session.pass(24)
    :next_team => session.select(Service.all[(Int(session.selected) + 1) % Service.all.size])
    :help => session.open_help()
  }
}
