// A planner for where racks of glass stand, how each pane is carried, and how the racks are loaded.
import widgets/shortcuts
import widgets/tabs
import widgets/toasts
import ./attention { Screen }
import ./hand
import ./views/schedule_screen { ScheduleScreen }
import ./commands
import ./saving
import ./views/floor_sheets { FloorSheets }
import ./views/loading_sheets { LoadingSheets }
import ./views/job_menu { JobMenu }
import ./views/settings_screen { SettingsScreen }
import ./views/planner { Planner }
import ./views/title_bar { TitleBar, UndoButtons }

var keys = shortcuts.Listener()

view Page() {
  <div
    on.keydown={if @keys.press(event, commands.anywhere) is some(action) { commands.run(action) }}
  >
    <main>
      <TitleBar/>
      if saving.is_unreadable {
        <p class="alert warning">
          "The job that was saved here couldn't be read, so this is the sample."
        </p>
      }
      <div class="bar">
        <tabs.Tabs
          id="screens"
          aria-label="Screens"
          items={Screen.all}
          selected={attention.screen}
          on.select={
            hand.cancel()
            attention.show_screen(value)
          }
        >
          view label(screen) { {screen.label} }
        </tabs.Tabs>
        <div class="actions"><UndoButtons/><JobMenu/></div>
      </div>
      <tabs.Panel id="screens">
        match attention.screen {
          :planner => <Planner/>
          :schedule => <ScheduleScreen/>
          :loading => <LoadingSheets/>
          :floors => <FloorSheets/>
          :settings => <SettingsScreen/>
        }
      </tabs.Panel>
    </main>
    <toasts.ToastList/>
  </div>
}
