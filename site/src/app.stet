import widgets/tooltips
import ./state/family
import ./state/outcome
import ./views/calendar { Calendar }

view Page() {
  <div class="app">
    <header class="masthead no-print">
      <hgroup>
        <p>"Sharing the family cabin"</p>
        <h1>"{family.plan.cabin} " <span>"{family.plan.year}"</span></h1>
      </hgroup>
    </header>
    <main class="sheet">
      if outcome.current is some(found) {
        <Calendar plan={family.plan} made={found.made}/>
      } else {
        <p class="empty" role="status"><span class="spinner"></span>"Dividing the year…"</p>
      }
    </main>
    <tooltips.Tooltips/>
  </div>
}
