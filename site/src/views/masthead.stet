import icons { Icon }
import ../progress
import ../sound

pub view Masthead(on.help) {
  <header>
    <h1>"Crack the Clock Face"</h1>
    <button
      class="ghost icon"
      aria-label="Mute"
      aria-pressed={progress.is_muted}
      on.click={sound.toggle()}
    >
      <Icon name={if progress.is_muted { icons.volume_x } else { icons.volume_2 }}/>
    </button>
    <button class="ghost icon" aria-label="How to play" on.click={on.help()}>
      <Icon name={icons.circle_help}/>
    </button>
  </header>
}
