// What's being looked at, and all that follows from it.
import ./book
import ./rules/reading { by_outcrop }
import ./rules/season { nights_of }
import ./rules/verdict { Verdict }

// Each tab has its own area, so that one can't switch another's in the middle of an entry.
var area_id: Text? = Storage.get(:local, "open area")

pub live area = book.areas.first_where(it => it.id == @area_id) else book.areas.first()
pub live log = book.log.filter(it => it.area_id == @area?.id)
pub live all_readings = @log.map(it => it.reading)
pub live all_nights = nights_of(@all_readings)

// These are as they stood on the night that's shown.
pub live nights = @all_nights
pub live readings = @all_readings
pub live outcrops = by_outcrop(@readings)
pub live day = @nights.last()?.day
pub live answer = @nights.last()?.verdict else Verdict.too_few

pub fn open_area(id: Str) {
  @area_id = id
  _ = Storage.set(:local, "open area", id)
}
