// What's shown for as long as this tab has notes that a reload would lose.
import icons { Icon }

pub view SaveWarning() {
  <p class="alert warning" role="alert">
    <Icon name={icons.triangle_alert}/>
    <span>
      <strong>"Your notes aren’t saved. "</strong>
      "The browser may be full. You can go on marking, but a reload will lose the latest marks."
    </span>
  </p>
}
