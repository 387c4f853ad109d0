// Shows the game's remarks, as toasts that are restyled as captions.
import widgets/toasts

// This stays on the page between games, and shows only while she walks.
pub view Captions(is_walking: Bool) {
  <toasts.ToastList class="captions" class.hushed={not is_walking}/>
}
