// The bar along the top.
import icons { Icon }
import ../commands
import ../sharing
import ./help { Help }

pub view Masthead() {
  var shows_help = false

  <header class="masthead">
    <h1><Icon name={icons.satellite}/>"Clear Views"</h1>
    <p>
      "Find scenes that show the same ground before and after a disaster. All imagery is made up."
    </p>
    <div class="tools">
      <button
        class="ghost icon"
        aria-label="Undo"
        data-tip="Undo"
        disabled={not commands.can_undo}
        on.click={commands.run(commands.undo)}
      >
        <Icon name={icons.undo_2}/>
      </button>
      <button
        class="ghost icon"
        aria-label="Redo"
        data-tip="Redo"
        disabled={not commands.can_redo}
        on.click={commands.run(:redo)}
      >
        <Icon name={icons.redo_2}/>
      </button>
      <button class="ghost" aria-label="New landscape" on.click={commands.run(:new_landscape)}>
        <Icon name={icons.dices}/><span>"New landscape"</span>
      </button>
      <button class="ghost" aria-label="Copy link" on.click={sharing.copy_link()}>
        <Icon name={icons.link}/><span>"Copy link"</span>
      </button>
      <button class="ghost" aria-label="How it works" on.click={@shows_help = true}>
        <Icon name={icons.circle_question_mark}/><span>"How it works"</span>
      </button>
    </div>
  </header>
  if @shows_help { <Help on.close={@shows_help = false}/> }
}
