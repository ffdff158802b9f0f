// What has been changed in the plan, newest first.
import avatar { Avatar }
import widgets/relative_time { RelativeTime }
import ../../src/history
import ./layout { Shell }

view HistoryScreen(before: Text? = none) at "/history" in Shell {
  live page = await Server.history.list(before)

  <title>"History"</title>
  <header><hgroup><h1>"History"</h1><p>"Who changed the plan, and when."</p></hgroup></header>
  if @page.entries.is_empty() { <p class="empty">"Nothing has been changed yet."</p> }
  <ul class="list">
    for entry in @page.entries {
      <li>
        <Avatar name={entry.author}/>
        <div class="deed"><span><b>{entry.author}</b>" {entry.deed}"</span></div>
        <RelativeTime at={entry.at} is_past={true} class="muted"/>
      </li>
    }
  </ul>
  <nav class="row" aria-label="Pages">
    if before is not none { <a href="/history">"Newest changes"</a> }
    if @page.next is some(next) {
      <a href="/history?before={next}" class="end">"Older changes"</a>
    }
  </nav>
}
