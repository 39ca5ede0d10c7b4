import widgets/tabs
import widgets/tooltips
import ./state/family
import ./state/outcome
import ./views/calendar { Calendar }
import ./views/easel { Easel }

table Sheet | label: Str {
  wishes    | "Wishes"
  calendar  | "Calendar"
}

var sheet = Sheet.wishes

view Page() {
  <div class="app">
    <header class="masthead no-print">
      <hgroup>
        <p>"Sharing the family cabin"</p>
        <h1>"{family.plan.cabin} " <span>"{family.plan.year}"</span></h1>
      </hgroup>
    </header>
    <div class="workspace">
      <main>
        <tabs.Tabs
          id="sheets"
          class="no-print"
          aria-label="Steps"
          items={Sheet.all}
          selected={@sheet}
          on.select={@sheet = value}
        >
          view label(tab) { {tab.label} }
        </tabs.Tabs>
        <tabs.Panel id="sheets" class="sheet"><OpenSheet/></tabs.Panel>
      </main>
    </div>
    <tooltips.Tooltips/>
  </div>
}

view OpenSheet() {
  match (@sheet, outcome.current) {
    (:wishes, _) => <Easel plan={family.plan} painter={family.chosen}/>
    (_, none) => <p class="empty" role="status">
      <span class="spinner"></span>"Dividing the year…"
    </p>
    (:calendar, some(found)) => <Calendar plan={family.plan} made={found.made}/>
  }
}
