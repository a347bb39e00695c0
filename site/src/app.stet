import widgets/shortcuts
import widgets/toasts
import widgets/tooltips
import ./commands
import ./desk
import ./views/catalog { Catalog }
import ./views/controls { Controls }
import ./views/holes { Holes }
import ./views/in_use { InUse }
import ./views/inspection { MisleadingListing }
import ./views/map { MapPanel }
import ./views/masthead { Masthead }
import ./views/pairs { Pairs }
import ./views/task_list { TaskList }
import ./views/timeline { Timeline }
import ./views/workspace { Workspace }

view Page() {
  var listener = shortcuts.Listener()

  <div
    class="app dark"
    on.keydown={
      if @listener.press(event, commands.available) is some(order) { commands.run(order) }
    }
  >
    <Masthead/>
    <main>
      <Controls/>
      <Workspace>
        view map() { <MapPanel key={desk.seed}/><Timeline/> }
        view panels() { <Pairs/><Holes/><MisleadingListing/><InUse/><TaskList/> }
      </Workspace>
      <Catalog/>
    </main>
    <toasts.ToastList/>
    <tooltips.Tooltips popup_class="tip"/>
  </div>
}
