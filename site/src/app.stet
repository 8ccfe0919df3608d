// A planner for the stacks in one bay of a container ship.
import icons { Icon }
import widgets/shortcuts { Command }
import widgets/toasts
import widgets/tooltips
import ./state/document
import ./state/timeline
import ./views/board { Board }

type Action = undo | redo | play | previous_lift | next_lift

const commands: List<Command<Action>> = [
  Command { id: Action.undo, label: "Undo", keys: "mod+z" },
  Command { id: Action.redo, label: "Redo", keys: "mod+shift+z" },
  Command { id: Action.previous_lift, label: "Previous lift", keys: "j" },
  Command { id: Action.play, label: "Play or pause", keys: "k" },
  Command { id: Action.next_lift, label: "Next lift", keys: "l" },
]

fn perform(chosen: Action) {
  match chosen {
    :undo => document.undo_change()
    :redo => document.redo_change()
    :play => timeline.play_or_pause()
    :previous_lift => timeline.step_back()
    :next_lift => timeline.step_forward()
  }
}

view Page() {
  var listener = shortcuts.Listener()

  <div on.keydown={if @listener.press(event, commands) is some(chosen) { perform(chosen) }}>
    <header class="masthead">
      <span class="logo"><Icon name={icons.container}/></span>
      <hgroup><h1>"Container Stack Planner"</h1><p>{document.plan.voyage.name}</p></hgroup>
      <div class="tools">
        <button
          class="ghost icon"
          aria-label="Undo"
          data-tip="Undo"
          disabled={not document.can_undo}
          on.click={perform(:undo)}
        >
          <Icon name={icons.undo_2}/>
        </button>
        <button
          class="ghost icon"
          aria-label="Redo"
          data-tip="Redo"
          disabled={not document.can_redo}
          on.click={perform(:redo)}
        >
          <Icon name={icons.redo_2}/>
        </button>
      </div>
    </header>
    <main>
      if document.is_unreadable {
        <p class="alert warning" role="alert">
          "The plan that was saved in this browser couldn't be read, so this is the sample voyage."
        </p>
      }
      <Board/>
    </main>
    <toasts.ToastList/>
    <tooltips.Tooltips/>
  </div>
}
