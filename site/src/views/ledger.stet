// The two tables under the trace.
import widgets/tabs
import ../book { Area }
import ./outcrops { Outcrops }
import ./readings { Readings }

table Listing | label: Str {
  readings    | "Readings"
  outcrops    | "Outcrops"
}

pub view Ledger(area: Area) {
  var open = Listing.readings

  <section class="ledger card" aria-label="Log">
    <tabs.Tabs
      id="ledger"
      aria-label="Tables"
      items={Listing.all}
      selected={@open}
      on.select={@open = value}
    >
      view label(listing) { {listing.label} }
    </tabs.Tabs>
    <tabs.Panel id="ledger">
      match @open {
        :readings => <Readings/>
        :outcrops => <Outcrops area={area}/>
      }
    </tabs.Panel>
  </section>
}
