// The row of areas, and how one is added, renamed or deleted.
import icons { Icon }
import unicode
import uploads
import widgets/dialog
import widgets/menus
import widgets/toasts
import ../area_list
import ../book { Area }
import ../recording
import ../rules/names
import ../transfer
import ../viewing
import ./area_tabs { AreaTabs }

type Naming = new_area | renaming(Area)

var naming: Naming? = none

pub fn start_new_area() { @naming = :new_area }

action ask_to_delete(area: Area) {
  skip if running

  at_stake = Set.of(book.logged_in(area.id))
  positions = recording.positions_in(area.id)
  is_agreed = await dialog.confirm(
    "Delete {area.name}?",
    detail: "It has {at_stake.size.with_noun("reading", "readings")}. This can't be undone.",
    accept: "Delete",
    is_destructive: true,
  )

  if is_agreed and area_list.delete(area.id, at_stake, positions) is some(newer) {
    toasts.show(
      "{area.name} wasn't deleted, since another tab has changed its {newer.name}.",
      kind: :warning,
      duration: 0s,
    )
  }
}

pub view AreaBar(area: Area) {
  <div class="area-bar">
    <AreaTabs area={area}/>
    <uploads.FileButton
      class="ghost"
      aria-label="Import CSV"
      accept=".csv,text/csv"
      on.files={for file in value { transfer.upload(file, area) }}
    >
      <Icon name={icons.upload}/><span class="wide-only">"Import CSV"</span>
    </uploads.FileButton>
    <button class="ghost" aria-label="Export CSV" on.click={transfer.download(area)}>
      <Icon name={icons.download}/><span class="wide-only">"Export CSV"</span>
    </button>
    <menus.Menu class="ghost icon" aria-label="This area">
      view label() { <Icon name={icons.ellipsis}/> }
      <menus.MenuItem on.click={@naming = :renaming(area)}>"Rename area"</menus.MenuItem>
      <menus.MenuItem on.click={ask_to_delete(area)}>"Delete area"</menus.MenuItem>
    </menus.Menu>
  </div>
}

pub view NoAreas() {
  <main class="empty">
    <h2>
      if book.is_blank { "A blank book" } else { "No area could be read" }
    </h2>
    <p>"Start an area for each stretch of ground that might hold one structure."</p>
    <div class="row">
      <button class="primary" on.click={start_new_area()}>"Start an area"</button>
      if book.is_blank {
        <button on.click={area_list.add_examples()}>"Bring back the examples"</button>
      }
    </div>
  </main>
}

pub view UnreadBook() {
  <main class="empty">
    <h2>"The saved book couldn't be read"</h2>
    <p role="alert">
      "The browser refused its storage. What's saved has been left as it is, so try reloading the page."
    </p>
    if not book.is_saved {
      <p class="warning">"Your latest changes aren't saved, so export them first."</p>
      <div class="row">
        for area in book.areas {
          <button on.click={transfer.download(area)}>"Export {area.name}"</button>
        }
      </div>
    }
    <button class="primary" on.click={Nav.reload()}>"Reload"</button>
  </main>
}

pub view AreaDialog() {
  match @naming {
    some(:new_area) => <NameForm title="Start an area" area={none} key="new"/>
    some(:renaming(area)) => <NameForm title="Rename {area.name}" area={area} key={area.id}/>
    none => {}
  }
}

view NameForm(title: Str, area: Area?) {
  var typed: Text = area?.name else ""
  live name = unicode.trim(@typed)
  live is_taken = book.areas.any(it => it.id != area?.id and names.are_same(it.name, @name))

  fn save() {
    if area is some(known) {
      area_list.rename(known.id, @name)
    } else {
      viewing.open_area(area_list.add(@name))
    }

    @naming = none
  }

  <dialog.Dialog aria-label={title} on.close={@naming = none}>
    <form on.submit={save()}>
      <h2>{title}</h2>
      <label>"Name" <input value={edit @typed} autocomplete="off" maxlength="60" autofocus/></label>
      if @is_taken {
        <p class="danger" role="alert">"Another area has that name."</p>
      }
      <footer>
        <button type="button" on.click={@naming = none}>"Cancel"</button>
        <button class="primary" disabled={names.is_blank(@name) or @is_taken}>"Save"</button>
      </footer>
    </form>
  </dialog.Dialog>
}
