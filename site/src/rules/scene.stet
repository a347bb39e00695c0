// A scene as the catalog lists it, and the filters that decide whether it may be used.
import bitset { BitSet }
import json { Json }
import time { Date }

pub table Permission | label: Str        | allows_tracing: Bool {
  open               | "Open license"    | true
  relief             | "Free for relief" | true
  view_only          | "No tracing"      | false
}

// What the catalog says about a scene, none of which depends on its clouds.
pub data Listing {
  id: Int,
  name: Text,
  taken: Date,
  // The width of the ground in one pixel, so less is sharper.
  pixel_cm: Int,
  permission: Permission,
}

pub data Scene {
  listing: Listing,
  // The cells that are inside the scene's outline and free of cloud.
  clear: BitSet,
}

pub const coarsest_cm = 1000
pub const max_days = 180
pub type Days = Int where 1 <= it <= max_days

pub data Filters {
  max_pixel_cm: Int,
  max_days_before: Days,
  max_days_after: Days,
  must_allow_tracing: Bool,
}

pub Filters is Json

pub type Side = before | after

pub table Exclusion | label: Str {
  same_day          | "Taken on the day"
  too_old           | "Too old"
  too_late          | "Too late"
  too_coarse        | "Too coarse"
  no_tracing        | "Can't be traced"
}

pub type Verdict = usable(Side) | excluded(Exclusion)

// This is negative for a scene from before the event.
pub fn Listing.days_from(self, event: Date) -> Int {
  claim result == time.days_between(event, @taken)

  Int(@taken.day_number()) - Int(event.day_number())
}

// A scene's side, whether or not it's usable. One from the day of the event has the flood in its
// picture, so it's drawn as one from after, though `judge` never lets it count.
pub fn Listing.side(self, event: Date) -> Side {
  claim (result == :before) == (@taken < event)

  if @days_from(event) < 0 { :before } else { :after }
}

// A scene from the day of the event could show the ground in either state, so it counts on neither
// side.
pub fn Listing.judge(self, event: Date, filters: Filters) -> Verdict {
  spec is_fit = @pixel_cm <= filters.max_pixel_cm
    and (@permission != :view_only or not filters.must_allow_tracing)
  claim (result == :usable(:before))
    == (is_fit and -filters.max_days_before <= @days_from(event) < 0)
  claim (result == :usable(:after)) == (is_fit and 0 < @days_from(event) <= filters.max_days_after)

  // A scene may be out for several reasons, but the one that's given is true of it.
  claim if result is :excluded(reason) {
    match reason {
      :same_day => @taken == event
      :too_old => time.days_between(@taken, event) > filters.max_days_before
      :too_late => time.days_between(event, @taken) > filters.max_days_after
      :too_coarse => @pixel_cm > filters.max_pixel_cm
      :no_tracing => @permission == :view_only and filters.must_allow_tracing
    }
  }

  days = @days_from(event)
  if days == 0 { return :excluded(:same_day) }
  if days < -filters.max_days_before { return :excluded(:too_old) }
  if days > filters.max_days_after { return :excluded(:too_late) }
  if @pixel_cm > filters.max_pixel_cm { return :excluded(:too_coarse) }
  if filters.must_allow_tracing and not @permission.allows_tracing { return :excluded(:no_tracing) }
  :usable(@side(event))
}

// Nobody is ever shown the flood as the ground that it covered, or the other way round.
pub proof fn sides_follow_the_calendar(listing: Listing, event: Date, filters: Filters) {
  claim if listing.judge(event, filters) == :usable(:before) { listing.taken < event }
  claim if listing.judge(event, filters) == :usable(:after) { listing.taken > event }
}
