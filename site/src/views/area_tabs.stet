// The areas' tabs, in a row that scrolls sideways when they don't all fit.
import browser
import icons { Icon }
import widgets/tabs
import ../book { Area }
import ../viewing

pub view AreaTabs(area: Area) {
  var row: HTMLElement? = none
  var width = 0
  var has_earlier = false
  var has_later = false

  fn watch(element: HTMLElement) {
    @row = element
    ResizeObserver(_ => @width = element.client_width).observe(element)
  }

  fn note_what_is_hidden() {
    element = @row else return
    @has_earlier = element.scroll_left >= 1.0
    @has_later = F64(element.scroll_width - element.client_width) - element.scroll_left >= 1.0
  }

  fn scroll_by(pixels: F64) {
    if @row is some(element) { element.scroll_left = element.scroll_left + pixels }
  }

  // The browser's own `scroll_into_view` would also take the page back to its top.
  task keep_open_one_in_view {
    restart on area.id, book.areas, @width

    await next_draw()
    element = @row else return
    open = (element.query_selector("[aria-selected=true]") else return).get_bounding_client_rect()
    bounds = element.get_bounding_client_rect()
    if open.left < bounds.left {
      scroll_by((open.left - bounds.left).floor())
    } else if open.right > bounds.right {
      scroll_by((open.right - bounds.right).ceil())
    }

    note_what_is_hidden()
  }

  <div class="area-tabs">
    if @has_earlier {
      <button
        class="plain earlier"
        aria-label="Show earlier areas"
        on.click={scroll_by(F64(@width) * -0.7)}
      >
        <Icon name={icons.chevron_left}/>
      </button>
    }
    <tabs.Tabs
      id="areas"
      aria-label="Areas"
      items={book.areas}
      selected={area}
      on.select={viewing.open_area(value.id)}
      on.mount={watch(element)}
      on.scroll={note_what_is_hidden()}
    >
      view label(it) { <span class="name">{it.name}</span> }
    </tabs.Tabs>
    if @has_later {
      <button
        class="plain later"
        aria-label="Show later areas"
        on.click={scroll_by(F64(@width) * 0.7)}
      >
        <Icon name={icons.chevron_right}/>
      </button>
    }
  </div>
}
