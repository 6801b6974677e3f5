// A warning that shows for as long as this tab has anything that a reload would lose.
import icons { Icon }
import ../desk
import ../mixes

pub view Unsaved() {
  if desk.has_unsaved or mixes.has_unsaved {
    <p class="unsaved" role="alert">
      <Icon name={icons.triangle_alert}/>
      <span>
        if desk.has_unsaved {
          <b>"Some moves aren’t saved."</b> " Reloading or closing this tab will lose them."
        } else {
          <b>"A mix isn’t saved."</b> " Reloading or closing this tab will lose it."
        }
      </span>
    </p>
  }
}
