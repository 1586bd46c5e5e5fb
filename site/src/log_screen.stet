// Everything that the shop has recorded for a job, with the newest first.
import icons { Icon }
import locale
import widgets/dialog
import ../../share/work { Operation }
import ../../src/account
import ../../src/shop { LogItem }
import ./job_layout { JobLayout }

view LogScreen(job: Text, before: Text? = none) at "/jobs/{job}/log" in JobLayout {
  live me = await Server.account.me()
  live page = await Server.shop.log(job, before)

  if @page.items.is_empty() {
    <p class="empty">"The shop hasn't recorded anything yet."</p>
  }
  <ul class="list log">
    for item in @page.items {
      <LogRow job={job} item={item} may_undo={@me.allowed.has(:record)}/>
    }
  </ul>
  <nav class="row">
    if before is not none { <a href="/jobs/{job}/log">"Newest entries"</a> }
    if @page.next is some(next) {
      <a class="end" href="/jobs/{job}/log?before={next}">"Older entries"</a>
    }
  </nav>
}

view LogRow(job: Text, item: LogItem, may_undo: Bool) {
  live words = item.work.describe()

  <li tabindex="-1">
    if item.is_undo {
      <Icon name={icons.undo_2}/>
    } else {
      <OperationIcon operation={item.work.operation}/>
    }
    <div>
      <p>
        if item.is_undo {
          "Undid “{@words}”"
        } else if item.is_undone {
          <del>{@words}</del>
        } else {
          {@words}
        }
      </p>
      <small>"{item.worker}, {locale.date_time(item.at)}"</small>
    </div>
    if may_undo and not item.is_undo and not item.is_undone {
      <button
        class="ghost small"
        aria-label="Undo: {@words}"
        on.click={
          if await dialog.confirm("Was “{@words}” a mistake?", accept: "Undo it") {
            await Server.shop.undo(job, item.id)
          }
        }
      >
        "Undo"
      </button>
    }
  </li>
}

view OperationIcon(operation: Operation) {
  match operation {
    :made => <Icon class="figure make" name={icons.hammer}/>
    :reworked(_) => <Icon class="figure rework" name={icons.drill}/>
    :cut(_) => <Icon class="figure rework" name={icons.scissors}/>
    :scrapped => <Icon class="figure scrap" name={icons.trash_2}/>
  }
}
