import widgets/shortcuts { Command }
import widgets/tabs
import widgets/toasts
import widgets/tooltips
import ./state/asking
import ./state/family
import ./state/outcome { EveryFrame, Pace }
import ./state/painting
import ./state/steps
import ./views/calendar { Calendar }
import ./views/easel { Easel }
import ./views/envy_table { Envy }
import ./views/masthead { Masthead }
import ./views/release_dialog { ReleaseDialog }
import ./views/replay { Replay }
import ./views/sharing { LinkOpener }
import ./views/sidebar { Sidebar }

with Pace = EveryFrame {}

table Sheet | label: Str {
  wishes    | "Wishes"
  calendar  | "Calendar"
  envy      | "Envy"
  trades    | "Trades"
}

var sheet = Sheet.wishes

fn paint_for(household: Int) {
  painting.choose_painter(household)
  @sheet = :wishes
}

type Shortcut = undo | redo

const commands = [
  Command { id: Shortcut.undo, label: "Undo", keys: "mod+z" },
  Command { id: Shortcut.redo, label: "Redo", keys: "mod+shift+z" },
]

var listener = shortcuts.Listener()

fn press(event: KeyEvent) {
  shortcut = @listener.press(event, commands) else return
  match shortcut {
    :undo => steps.undo()
    :redo => steps.redo()
  }
}

view Page() {
  <div class="app" on.keydown={press(event)}>
    <Masthead on.new_plan={paint_for(0)}/>
    <div class="workspace">
      <Sidebar plan={family.plan} on.choose={paint_for(value)}/>
      <main>
        <tabs.Tabs
          id="sheets"
          class="no-print"
          aria-label="Steps"
          items={Sheet.all}
          selected={@sheet}
          on.select={@sheet = value}
        >
          view label(tab) { {tab.label} }
        </tabs.Tabs>
        <tabs.Panel id="sheets" class="sheet"><OpenSheet/></tabs.Panel>
      </main>
    </div>
    <LinkOpener/>
    if asking.proposal is some(proposal) { <ReleaseDialog proposal={proposal}/> }
    <toasts.ToastList/>
    <tooltips.Tooltips/>
  </div>
}

view OpenSheet() {
  match (@sheet, outcome.current) {
    (:wishes, _) => <Easel plan={family.plan} painter={painting.painter}/>
    (_, none) => <p class="empty" role="status">
      <span class="spinner"></span>"Dividing the year…"
    </p>
    (:calendar, some(found)) => {
      <Calendar plan={family.plan} made={found.made}/>
      <div class="appendix stack"><Envy plan={family.plan} seen={found.seen}/></div>
    }
    (:envy, some(found)) => <Envy plan={family.plan} seen={found.seen}/>
    (:trades, some(found)) => <Replay plan={family.plan} steps={found.steps}/>
  }
}
