// A planner for the stacks in one bay of a container ship.
import icons { Icon }
import widgets/toasts
import widgets/tooltips
import ./state/document
import ./views/call { Call }

view Page() {
  <div class="app">
    <header class="masthead">
      <span class="logo"><Icon name={icons.container}/></span>
      <hgroup><h1>"Container Stack Planner"</h1><p>{document.plan.voyage.name}</p></hgroup>
    </header>
    <main><Call/></main>
    <toasts.ToastList/>
    <tooltips.Tooltips/>
  </div>
}
