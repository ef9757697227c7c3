// Choosing which plates are printed in color. A press prints a whole side of a sheet at once, so
// every page on such a plate can use color at no extra cost.
import ./layout { Placement, Plate }
import ./paging { Page }
import ./requests { ColorRequest }

// Goes through the pages that were asked for, one by one. The claims use this and the code doesn't,
// so that a slip in either one shows.
pub spec fn wants_color(requests: [ColorRequest], page: Page?) -> Bool {
  any request in requests {
    request is :pages(first, last) and any number in first..last + 1 { page == number }
  }
}

pub fn is_requested(requests: [ColorRequest], page: Page) -> Bool {
  claim result == wants_color(requests, page)

  requests.any(request => request is :pages(first, last) and first <= page <= last)
}

pub fn color_plates(requests: [ColorRequest], placements: [Placement]) -> Set<Plate> {
  // A page that's wanted in color gets it.
  claim every placement in placements {
    if wants_color(requests, placement.page) { result.has(placement.spot.plate) }
  }

  claim every request in requests {
    if request is :side(section, side) { result.has(Plate { section, side }) }
  }

  // No other plate is paid for.
  claim every plate: Plate {
    if result.has(plate) {
      requests.has(:side(plate.section, plate.side)) or any placement in placements {
        placement.spot.plate == plate and wants_color(requests, placement.page)
      }
    }
  }

  var plates = Set<Plate>()
  for request in requests {
    if request is :side(section, side) { plates.add(Plate { section, side }) }
  }

  for placement in placements {
    if placement.page is some(page) and is_requested(requests, page) {
      plates.add(placement.spot.plate)
    }
  }

  plates
}
