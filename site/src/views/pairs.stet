// The ranked pairs.
import ../desk
import ../rules/coverage { Ground }
import ../rules/ranking { Pair }
import ../shapes
import ./scene_line { SceneLine }
import ./words

const page_size = 4

pub view Pairs() {
  var shown = page_size

  <section class="panel pairs" aria-labelledby="pairs-title">
    <header>
      <h2 id="pairs-title">"Best pairs"</h2>
      <label class="villages-first">
        <input
          type="checkbox"
          role="switch"
          checked={desk.villages_first}
          on.change={desk.set_villages_first(checked)}
        />
        "Villages first"
      </label>
      <small>"{desk.survey.before.size} before × {desk.survey.after.size} after"</small>
    </header>
    if desk.pairs.is_empty() {
      <p class="nothing">{why_no_pairs()}</p>
    } else {
      <ol>
        for i, pair in desk.pairs[..min(@shown, desk.pairs.size)] key i {
          <PairRow place={i + 1} pair={pair}/>
        }
      </ol>
      <footer>
        if desk.pairs.size > @shown {
          <button class="link" on.click={@shown += 2 * page_size}>
            "Show more of the {desk.pairs.size.with_commas()} pairs"
          </button>
        }
        if @shown > page_size {
          <button class="link" on.click={@shown = page_size}>"Show fewer"</button>
        }
      </footer>
    }
  </section>
}

fn why_no_pairs() -> Str {
  match (desk.survey.spots, desk.survey.before.size, desk.survey.after.size) {
    (0, _, _) => "The outline holds no ground. Draw a larger one."
    (_, 0, 0) => "No scene passes the filters."
    (_, 0, _) => "No scene from before the disaster passes the filters."
    (_, _, 0) => "No scene from after the disaster passes the filters."
    else => "No part of the area is clear both before and after."
  }
}

view PairRow(place: Int, pair: Pair) {
  live ids: List<Int> = [pair.before.id, pair.after.id]
  live is_chosen =
    desk.used_before.first() == pair.before.id and desk.used_after.first() == pair.after.id

  <li>
    <button class="plain pair" aria-pressed={@is_chosen} on.click={desk.pick(@ids)}>
      <span class="place">"{place}"</span>
      <Thumbnail grounds={coverage.cover(desk.survey, @ids)}/>
      <span class="scenes">
        <SceneLine listing={pair.before}/>
        <SceneLine listing={pair.after}/>
        if not desk.village_spots.is_empty() {
          <small class="village-share">
            "Villages {words.percent(pair.village_cells, desk.village_spots.size)}"
          </small>
        }
      </span>
      <span class="score">
        <b>{words.percent(pair.cells, desk.survey.spots)}</b>
        <small>{words.square_km(pair.cells)}</small>
      </span>
    </button>
  </li>
}

view Thumbnail(grounds: [Ground]) {
  <svg class="thumbnail" viewBox={shapes.box_round(desk.corners)} aria-hidden="true">
    for ground in Ground.all {
      <path
        class="{ground.name}"
        d={shapes.spots_where(desk.region, spot => grounds.get(spot) == ground)}
      />
    }
  </svg>
}
