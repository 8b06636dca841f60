import widgets/tabs
import widgets/tooltips
import ./book
import ./viewing
import ./views/finding { Finding }
import ./views/stereonet { Stereonet }

view Page() {
  <div class="book">
    <header class="masthead">
      <img src="/icon.svg" alt="" width="40" height="40"/>
      <hgroup>
        <h1>"Rock Tilt Field Book"</h1>
        <p>"Log each day's dips, and see whether they're still changing the answer."</p>
      </hgroup>
    </header>
    if not book.is_loading and viewing.area is some(area) {
      <tabs.Tabs
        id="areas"
        aria-label="Areas"
        items={book.areas}
        selected={area}
        on.select={viewing.open_area(value.id)}
      >
        view label(it) { {it.name} }
      </tabs.Tabs>
      <tabs.Panel id="areas">
        <main class="spread" key={area.id}>
          <section class="plot" aria-label="Plot"><Stereonet/></section>
          <Finding/>
        </main>
      </tabs.Panel>
    }
    <tooltips.Tooltips/>
  </div>
}
