import icons { Icon }
import ../navigation
import ../sound
import ./main_line { MainLine }

pub view Masthead(on.help) {
  <header class="masthead">
    <h1>"Borrowed Track"</h1>
    <MainLine/>
    <div class="tools">
      <button
        aria-label="Uncharted"
        data-tip="Play a newly made map"
        on.click={navigation.explore()}
      >
        <Icon name={icons.compass}/><span class="caption">"Uncharted"</span>
      </button>
      <button
        class="make"
        aria-label="Make a map"
        data-tip="Make a map"
        on.click={navigation.go_to_workshop()}
      >
        <Icon name={icons.pencil}/><span class="caption">"Make a map"</span>
      </button>
      <button
        class="icon"
        aria-label="Sound"
        aria-pressed={sound.is_on}
        data-tip="Sound"
        on.click={sound.toggle()}
      >
        <Icon name={if sound.is_on { icons.volume_2 } else { icons.volume_x }}/>
      </button>
      <button class="icon" aria-label="How to play" data-tip="How to play" on.click={on.help()}>
        <Icon name={icons.circle_question_mark}/>
      </button>
    </div>
  </header>
}
