import icons { Icon }
import ../play
import ./main_line { MainLine }

pub view Masthead(on.help) {
  <header class="masthead">
    <h1>"Borrowed Track"</h1>
    <MainLine/>
    <div class="tools">
      <button data-tip="Play a newly made map" on.click={play.explore()}>
        <Icon name={icons.compass}/>"Uncharted"
      </button>
      <button class="icon" aria-label="How to play" data-tip="How to play" on.click={on.help()}>
        <Icon name={icons.circle_question_mark}/>
      </button>
    </div>
  </header>
}
