// Lets the keyboard read a picture. The picture is one stop for Tab, and the arrows move the focus
// along its marks, each of which then shows its tip.
import widgets/list_keys

// One mark of a chart. Its words are both its tip and what a screen reader says. The tabindex lets
// the arrows give it the focus, and it's also how tips.stet knows that a tap should open its tip.
// The ring's seats and the seasons aren't divs, so they set these attributes themselves.
pub view Mark(words: Str, place: Int, children: view(), ...div) {
  <div role="img" aria-label={words} data-tip={words} data-place={place} tabindex="-1" ...>
    children()
  </div>
}

// The marks that match `selector` are taken from the lowest `data-place` to the highest.
pub fn walk(key: KeyEvent, selector: Str) {
  if key.alt or key.ctrl or key.meta { return }
  move = list_keys.move_for(key.key, :row) else return
  key.prevent_default()

  marks = Window.find(selector, "data-place")
  order = List
    .filled_by(marks.size, at => at)
    .sorted_by(at => marks[at].0.to_int() else panic("each mark has a place"))
  current = order.find_where(at => marks[at].1)
  next = list_keys.item_after(move, current, order.size, :stop, _ => true) else return
  Window.focus_match(selector, order[next])
}
