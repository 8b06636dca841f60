import icons { Icon }
import site
import widgets/dialog
import widgets/tabs
import widgets/toasts
import widgets/tooltips
import ./book { Area }
import ./viewing
import ./views/areas { AreaBar, AreaDialog, NoAreas, UnreadBook }
import ./views/finding { Finding }
import ./views/guide { Guide }
import ./views/ledger { Ledger }
import ./views/log_form { LogForm }
import ./views/night_bar { NightBar }
import ./views/outcrop_map { OutcropMap }
import ./views/sketch { Sketch }
import ./views/stereonet { Stereonet }
import ./views/trace { Trace }

// There's no connection at camp, so the browser keeps a copy of the page.
const config = site.Config {
  offline: site.Offline { routes: ["", "index.html"], files: ["icon.svg"] },
}

claim before book.remove_area(_) { dialog.confirm returned true }

view Page() {
  <div class="book">
    <Masthead/>
    if book.unreadable_count > 0 {
      <p class="alert warning">
        "What's shown leaves out {book.unreadable_count.with_noun("saved entry", "saved entries")} that couldn't be read."
      </p>
    }
    if book.is_loading {
      <p class="muted">"Opening the book…"</p>
    } else if book.is_read {
      <OpenBook/>
    } else {
      <UnreadBook/>
    }
    <tooltips.Tooltips/>
  </div>
}

// All that can change the book is in here, including a question that's open and a toast's Undo.
view OpenBook() {
  if viewing.area is some(area) {
    <AreaBar area={area}/>
    <tabs.Panel id="areas"><Spread area={area} key={area.id}/></tabs.Panel>
  } else {
    <NoAreas/>
  }
  <AreaDialog/>
  <dialog.ConfirmDialog/>
  <toasts.ToastList/>
}

view Masthead() {
  <header class="masthead">
    <img src="/icon.svg" alt="" width="40" height="40"/>
    <hgroup>
      <h1>"Rock Tilt Field Book"</h1>
      <p class="wide-only">
        "Log each day's dips, and see whether they're still changing the answer."
      </p>
    </hgroup>
    <Guide/>
    <button aria-label="New area" disabled={not book.is_read} on.click={areas.start_new_area()}>
      <Icon name={icons.plus}/><span class="wide-only">"New area"</span>
    </button>
  </header>
}

view Spread(area: Area) {
  <main class="spread" aria-label={area.name}>
    <button class="to-form narrow-only" on.click={Window.focus("new-outcrop")}>
      <Icon name={icons.pencil}/>"Log a reading"
    </button>
    <section id="plot" aria-label="Plot"><Stereonet/></section>
    <div class="reckoning">
      <NightBar/>
      <Finding/>
      <Sketch/>
    </div>
    <LogForm area={area}/>
    if not viewing.log.is_empty() {
      <OutcropMap/>
      <Trace/>
      <Ledger area={area}/>
    }
  </main>
}
