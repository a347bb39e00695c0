// How much of the area can be compared, and what's wrong with the rest.
import ../desk
import ../rules/coverage { Ground }
import ./words

pub table label(ground: Ground) -> Str {
  :comparable   => "Clear in both"
  :lacks_before => "Hidden before"
  :lacks_after  => "Hidden after"
  :lacks_both   => "Hidden in both"
}

fn cells_that_are(ground: Ground) -> Int { desk.grounds.count(it => it == ground) }

pub view Summary() {
  live spots = desk.survey.spots

  <div class="summary" role="status">
    <b>{words.percent(desk.comparable, @spots)}</b>
    <div>
      <p>
        <span>"of your area can be compared"</span>
        <small>"{words.square_km(desk.comparable)} of {words.square_km(@spots)}"</small>
      </p>
      <div class="bar" aria-hidden="true">
        for ground in Ground.all {
          if desk.in_use.is_empty() { continue }
          <i class="{ground.name}" style.flex-grow="{cells_that_are(ground)}"></i>
        }
      </div>
    </div>
  </div>
}

pub view Legend() {
  <ul class="legend">
    for ground in Ground.all {
      <li class="{ground.name}">
        "{label(ground)} " <small>{words.square_km(cells_that_are(ground))}</small>
      </li>
    }
  </ul>
}
