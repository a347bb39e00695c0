// What the page does, and how to work it.
import widgets/dialog

pub view Help(on.close) {
  <dialog.Dialog class="help" aria-labelledby="help-title" on.close={on.close()}>
    <h2 id="help-title" tabindex="-1" autofocus>"How it works"</h2>
    <p>
      "Most catalogs say how cloudy a whole scene is, but its only cloud may be over the flooded village. "
      "This one splits your area into cells of 200 m, and counts those that you could really compare."
    </p>
    <ol>
      <li>
        <b>"Outline the area."</b>
        " Draw it, or drag its corners. Drag a white dot to add a corner, and double-click a corner to remove it. On a corner, the arrow keys move it, Enter adds another after it, and Delete removes it."
      </li>
      <li>
        <b>"Enter the date, and set the filters."</b>
        " Sharpness is the width of the ground in one pixel."
      </li>
      <li><b>"Choose a pair."</b>" Slide the divider across the map to see what changed."</li>
      <li><b>"Fill the holes."</b>" Point at a suggestion to see the ground that it would add."</li>
      <li>
        <b>"Hand out the tasks."</b>
        " Point at one to light its ground, and open it to see just its two scenes, with its ground inside a violet line. Copy its link for a volunteer, or download them all."
      </li>
    </ol>
    <h3>"What counts"</h3>
    <ul>
      <li>
        "A cell counts if it's clear in a scene from before and in one from after. It's hidden if any of it is under cloud or beyond the scene's edge."
      </li>
      <li>"A cell counts once, however many scenes show it."</li>
      <li>
        "The solid yellow line goes round the outlined area, along the edges of its cells. The thin dashed line between your corners is a guide: the area has each cell whose center is inside it."
      </li>
      <li>"Clouds outside the outlined area make no difference to the ranking."</li>
      <li>
        "A scene from the day of the disaster isn't used, since it could be from either side."
      </li>
    </ul>
    <h3>"Putting villages first"</h3>
    <ul>
      <li>
        "Your villages are those whose center is in your area. “Villages 84%” means that the pair shows that share of their ground, all taken together, clear both before and after."
      </li>
      <li>
        "Turn on “Villages first”, and the pairs that show the most of that ground come first. Ties keep their usual order. The first pair is used unless you've chosen scenes, which the switch never drops."
      </li>
      <li>
        "If the outline cuts through a village, only the part inside it counts. With no village in your area, no share is shown and the switch changes nothing."
      </li>
    </ul>
    <h3>"How tasks are made"</h3>
    <ul>
      <li>
        "The map is cut into squares of 1, 2 or 4 km, lettered from the west and numbered from the north. “Show tasks” draws those that have any."
      </li>
      <li>
        "In each square, the pair of scenes in use that shows the most cells takes them as a task, such as H3-1. The pair that shows the most of the rest makes H3-2, and so on, until each cell that counts is in one task."
      </li>
      <li>
        "Pairs that can be traced go first. A task is “Look only” if one of its scenes can't be traced."
      </li>
    </ul>
    <p class="muted">
      "The landscape, the satellites and the weather are made up. So is the flood, which comes on whichever day you enter."
    </p>
    <footer><button class="primary" on.click={on.close()}>"Close"</button></footer>
  </dialog.Dialog>
}
