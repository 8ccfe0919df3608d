// A planner for the stacks in one bay of a container ship.
import widgets/dialog
import widgets/shortcuts { Command }
import widgets/tabs
import widgets/toasts
import widgets/tooltips
import ./state/document
import ./state/screen
import ./state/timeline
import ./views/board { Board }
import ./views/cargo { Cargo }
import ./views/masthead { Masthead }
import ./views/sheets { Sheets }
import ./wording

type Action = undo | redo | play | previous_lift | next_lift

const history_keys: List<Command<Action>> = [
  Command { id: Action.undo, label: "Undo", keys: "mod+z" },
  Command { id: Action.redo, label: "Redo", keys: "mod+shift+z" },
]

const player_keys: List<Command<Action>> = [
  Command { id: Action.previous_lift, label: "Previous lift", keys: "j" },
  Command { id: Action.play, label: "Play or pause", keys: "k" },
  Command { id: Action.next_lift, label: "Next lift", keys: "l" },
]

live commands = if screen.current is :board { history_keys + player_keys } else { history_keys }

fn perform(chosen: Action) {
  match chosen {
    :undo => document.undo_change()
    :redo => document.redo_change()
    :play => timeline.play_or_pause()
    :previous_lift => timeline.step_back()
    :next_lift => timeline.step_forward()
  }
}

view Page() {
  var listener = shortcuts.Listener()

  <div on.keydown={if @listener.press(event, @commands) is some(chosen) { perform(chosen) }}>
    <Masthead/>
    <main>
      if document.is_unreadable {
        <p class="alert warning" role="alert">
          "The plan that was saved in this browser couldn't be read, so this is an older one or the sample."
        </p>
      }
      for at, codes in document.repeats key at {
        <p class="alert warning repeat" role="alert">{wording.repeated(codes)}</p>
      }
      <tabs.Panel id="screens" class="screen">
        match screen.current {
          :board => <Board/>
          :cargo => <Cargo/>
          :sheets => <Sheets/>
        }
      </tabs.Panel>
    </main>
    <dialog.ConfirmDialog/>
    <toasts.ToastList/>
    <tooltips.Tooltips/>
  </div>
}
