// A scene's name and date, in the color of its side.
import locale
import ../desk
import ../rules/scene { Listing }
import ./words

// The year takes the place of the sharpness.
pub view SceneLine(listing: Listing, with_year: Bool = false) {
  live side = listing.side(desk.event)

  <span class="scene-line {@side.name}">
    <span class="sr-only">"{@side.name}: "</span>
    <b>{listing.name}</b>
    " "
    <small>
      if with_year {
        {locale.date(listing.taken)}
      } else {
        "{locale.date(listing.taken, :month_and_day)} · {words.pixel(listing.pixel_cm)}"
      }
    </small>
  </span>
}
