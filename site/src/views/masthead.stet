// The bar along the top.
import icons { Icon }
import widgets/tabs
import ../state/document
import ../state/screen { Screen }
import ./plan_menu { PlanMenu }
import ./setup { Setup }

pub view Masthead() {
  <header class="masthead">
    <span class="logo"><Icon name={icons.container}/></span>
    <hgroup><h1>"Container Stack Planner"</h1><p>{document.plan.voyage.name}</p></hgroup>
    <tabs.Tabs
      id="screens"
      class="screens"
      aria-label="Screens"
      items={Screen.all}
      selected={screen.current}
      on.select={screen.open(value)}
    >
      view label(item) { {item.label} }
    </tabs.Tabs>
    <div class="tools">
      <Setup/>
      <PlanMenu/>
      <button
        class="ghost icon"
        aria-label="Undo"
        data-tip="Undo"
        disabled={not document.can_undo}
        on.click={document.undo_change()}
      >
        <Icon name={icons.undo_2}/>
      </button>
      <button
        class="ghost icon"
        aria-label="Redo"
        data-tip="Redo"
        disabled={not document.can_redo}
        on.click={document.redo_change()}
      >
        <Icon name={icons.redo_2}/>
      </button>
    </div>
  </header>
}
