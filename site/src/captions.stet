// Shows the game's remarks, as toasts that are restyled as captions.
import widgets/toasts

import ./remarks { Narrator, Remark }
import ./rules/game { Game, News }

var narrator = Narrator {}

pub fn start_afresh() { @narrator = Narrator {} }

pub fn narrate(state: Game, news: News) {
  if @narrator.remark(state, news) is some(remark) { show(remark) }
}

pub fn show(remark: Remark) { toasts.show(remark.text) }

// This stays on the page between games, and shows only while she walks.
pub view Captions(is_walking: Bool) {
  <toasts.ToastList class="captions" class.hushed={not is_walking}/>
}
