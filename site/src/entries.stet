// Sets what the catalog says of each scene beside what it shows of the area.
import time { Date }
import ./rules/grid { Point }
import ./rules/scene { Filters, Listing, Scene, Side, Verdict }
import ./world/archive { Capture }
import ./world/geometry

pub data Entry {
  listing: Listing,
  days: Int,
  side: Side,
  verdict: Verdict,
  // The percentage of the whole scene that's clear, which is all that most catalogs give.
  listed_percent: Int,
  // How many of the area's cells are clear.
  cells: Int,
}

pub fn Entry.new(
  scene: Scene,
  capture: Capture,
  cells: Int,
  event: Date,
  filters: Filters,
) -> Entry {
  Entry {
    listing: scene.listing,
    days: scene.listing.days_from(event),
    side: scene.listing.side(event),
    verdict: scene.listing.judge(event, filters),
    listed_percent: scene.clear.count() * 100 / capture.covered,
    cells,
  }
}

pub fn Entry.is_usable(self) -> Bool { @verdict is :usable(_) }

const mostly_clear_percent = 75
const telling_shortfall = 30

// The usable scene whose listing most overstates what it shows of the area. It has to take in the
// whole outline, so that its clouds are to blame and not its edge.
pub fn most_misleading(
  entries: [Entry],
  captures: [Capture],
  corners: [Point],
  spots: Int,
) -> Entry? {
  if spots == 0 { return none }
  suspects = entries.filter(entry => {
    outline = captures[entry.listing.id].outline
    entry.is_usable()
      and entry.listed_percent >= mostly_clear_percent
      and entry.shortfall(spots) >= telling_shortfall
      and corners.all(corner => geometry.holds(outline, F64(corner.x), F64(corner.y)))
  })

  suspects.max_by(entry => entry.shortfall(spots))
}

fn Entry.shortfall(self, spots: Int) -> Int { @listed_percent - @cells * 100 / spots }
