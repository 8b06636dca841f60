stet 56 sha384:658c0ceddce032c2ec93ad0d6c2df790ca35b82e3f3ce2910de0543e517042ed50e513aa28f6096ac7d51be6bb79e9c1

// The sites that the page may load from or send to. It checks each address against this as it runs (stet doc NEEDS, Pages).
limits site
  may connect to self

  // These two keep the rules about what's saved.
  only site/src/area_list may use site/src/book.put_area, site/src/book.put_area_name, site/src/book.remove_area
  only site/src/area_list, site/src/recording may use site/src/book.put_reading
  only site/src/recording may use site/src/book.remove_readings, site/src/book.stored_positions
  only site/src/recording may use site/src/book.put_positions, site/src/book.remove_position

ui site/
