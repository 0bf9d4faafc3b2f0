// Lets the keyboard read a picture. The picture is one stop for Tab, and the arrows move the focus
// along its marks, each of which then shows its tip.
import widgets/list_keys

// The marks that match `selector` are taken from the lowest `data-place` to the highest.
pub fn walk(key: KeyEvent, selector: Str) {
  if key.alt or key.ctrl or key.meta { return }
  move = list_keys.move_for(key.key, :row) else return
  key.prevent_default()

  marks = Window.find(selector, "data-place")
  order = List
    .filled_by(marks.size, at => at)
    .sorted_by(at => marks[at].0.to_int() else panic("each mark has a place"))
  current = order.find_where(at => marks[at].1)
  next = list_keys.item_after(move, current, order.size, :stop, _ => true) else return
  Window.focus_match(selector, order[next])
}
