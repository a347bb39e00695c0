// The scenes that would fill the holes, and what to try for any that are left.
import icons { Icon }
import ../desk
import ../rules/advice { Advice, Loosening }
import ../rules/scene
import ../rules/suggestions { Step }
import ./scene_line { SceneLine }
import ./words

// The position of the step that's being pointed at, whose gains the map lights up.
var pointed_at: Int? = none

pub live previewed_plan = if @pointed_at is some(i) { desk.steps.get(i)?.plan } else { none }

pub view Holes() {
  task forget_old_steps {
    restart on desk.steps

    @pointed_at = none
  }

  <section id="holes" class="panel" aria-labelledby="holes-title" tabindex="-1">
    <header>
      <h2 id="holes-title">"Fill the holes"</h2>
      if desk.steps.size > 1 { <small>"Each step builds on those above it"</small> }
    </header>
    <ol class="steps">
      // With this key, Stet knows that a double click's second half has landed on the next step.
      for i, step in desk.steps key step.plan { <StepRow index={i} step={step}/> }
    </ol>
    <Leftovers/>
  </section>
}

view StepRow(index: Int, step: Step) {
  live reached = desk.comparable + desk.steps[..min(index + 1, desk.steps.size)].sum(it => it.gain)
  live added = step.plan.size - desk.in_use.size

  fn add() {
    desk.revise(step.plan)
    Window.focus("holes")
  }

  <li on.pointermove={@pointed_at = index} on.pointerleave={@pointed_at = none}>
    <span class="scenes">
      for listing in step.scenes key listing.id {
        <SceneLine listing={listing}/>
      }
    </span>
    <span class="gain">
      <b>"+{words.square_km(step.gain)}"</b>
      <small>" to {words.percent(@reached, desk.survey.spots)}"</small>
    </span>
    <button
      class="small"
      on.click={add()}
      on.focus={@pointed_at = index}
      on.blur={@pointed_at = none}
    >
      if @added == 1 { "Add" } else { "Add {@added}" }
    </button>
  </li>
}

view Leftovers() {
  live hidden = desk.survey.spots - advice.most_comparable(desk.survey)

  if desk.survey.spots == 0 {
    <p class="nothing">"There's no ground to fill."</p>
  } else if @hidden > 0 {
    <div class="leftovers">
      <p>
        "No usable scenes can fill {if @hidden == desk.survey.spots { "the" } else { "the last" }} {words.square_km(@hidden)}."
      </p>
      <ul>
        for tip in advice.advise(desk.scenes, desk.region, desk.event, desk.filters)
            key tip.loosening {
          <Tip tip={tip}/>
        }
      </ul>
    </div>
  } else if desk.steps.is_empty() {
    <p class="done">
      <Icon name={icons.circle_check}/>"No holes. Every cell is clear before and after."
    </p>
  }
}

view Tip(tip: Advice) {
  <li>
    <button
      class="link"
      on.click={
        desk.set_filters(tip.filters)
        Window.focus("holes")
      }
    >
      {wording(tip.loosening)}
    </button>
    <small>"+{words.square_km(tip.gain)}"</small>
  </li>
}

fn wording(loosening: Loosening) -> Text {
  var changes = List<Text>()
  if loosening.any_sharpness { changes.push("allow coarser scenes") }
  if loosening.older { changes.push("look {scene.max_days} days before") }
  if loosening.later { changes.push("look {scene.max_days} days after") }
  if loosening.without_tracing { changes.push("allow scenes that can't be traced") }
  last = changes.pop() else panic("a tip loosens some filter")
  sentence = if changes.is_empty() { last } else { "{changes.join(", ")} and {last}" }
  sentence[..1].upper_ascii() + sentence[1..]
}
