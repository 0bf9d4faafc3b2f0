// Shows the `data-tip` of a mark, which is any element that has one. The words are read again
// whenever the page is redrawn, so an open tip says what a freshly opened one would.
import browser
import widgets/floating

// How long the pointer rests before a tip opens. For as long after one closes, the next is at once.
const rest = 300ms

// How long the pointer has to get from a mark to its tip.
const crossing = 100ms

const marks = "[data-tip]"

// A button or a job has no tabindex. It acts on the first tap, and opens no tip.
const tappable = "[data-tip][tabindex]"

type Opener = pointer | keys | finger
data Tip { mark: browser.Element, opener: Opener }

var open: Tip? = none
var shown = ""

// The mark or the tip that the pointer last came to.
var pointed_at: browser.Element? = none

// Where the page was scrolled to when it was last drawn.
var scrolled_to = 0.0

pub view Tips() {
  task listen {
    document.on_pointermove(event => if event.pointer_type != "touch" { point_at(under(event)) })
    document.on_pointerover(event => if event.pointer_type != "touch" { slide_under(event) })
    document.on_pointerout(event => if event.related_target is none { point_at(none) })
    document.on_pointerdown(_ => close())
    document.on_pointerup(event => if event.pointer_type != "mouse" { tap(event) })
    document.on_focusin(event => follow_focus(event))
    document.on_focusout(_ => lose_focus())
    await sleep(forever)
  }

  task keep_up {
    run while @open is not none
    restart on @open

    document.on_keydown(event => hear_key(event), capture: true)
    MutationObserver(_ => refresh())
      .observe(document, subtree: true, child_list: true, attribute_filter: ["data-tip"])

    // A mark that has just been given the focus may first be scrolled into view.
    _ = await Window.next_frame()
    refresh()
    document.on_scroll(_ => if window.scroll_y != @scrolled_to { close() })
    await sleep(forever)
  }

  if @open is some(tip) {
    <floating.Panel
      id="tip"
      anchor={:element("[aria-describedby=tip]")}
      placement={floating.Placement { align: :center }}
    >
      <div role="tooltip" class.tapped={tip.opener == :finger}>{@shown}</div>
    </floating.Panel>
  }
}

fn show(mark: browser.Element, opener: Opener) {
  close()
  mark.set_attribute("aria-describedby", "tip")
  @open = Tip { mark, opener }
  refresh()
}

fn close() {
  follow_pointer.stop()
  tip = @open else return
  tip.mark.remove_attribute("aria-describedby")
  @open = none
  stay_ready()
}

fn hear_key(press: KeyboardEvent) {
  if press.key is "Escape" | "Tab" { close() }

  // Escape does nothing else while it has a tip to close.
  if press.key == "Escape" {
    press.prevent_default()
    press.stop_propagation()
  }
}

// The browser scrolls by itself to keep her place when something above it grows. That's no reason
// to close a tip, so each redraw notes where it has left the page.
fn refresh() {
  tip = @open else return
  if not tip.mark.is_connected { return close() }
  @shown = tip.mark.get_attribute("data-tip") else return close()
  @scrolled_to = window.scroll_y
}

fn closest(event: browser.Event, selector: Str) -> browser.Element? {
  event.target?.as<browser.Element>()?.closest(selector)
}

fn under(event: browser.Event) -> browser.Element? { closest(event, "{marks}, #tip") }

fn point_at(target: browser.Element?) {
  if target == @pointed_at { return }
  @pointed_at = target
  follow_pointer(target)
}

// Marks move as the clock runs. One that comes under a resting pointer takes over the pointer's
// tip, but one that slips away keeps it.
fn slide_under(event: browser.Event) {
  target = under(event) else return
  if (@open?.opener else :pointer) == :pointer { point_at(target) }
}

action follow_pointer(target: browser.Element?) {
  restart if running

  if target is some(mark) {
    if not mark.matches(marks) { return }
    if @open is none and not stay_ready.running { await sleep(rest) }
    show(mark, :pointer)
  } else if @open?.opener == :pointer {
    await sleep(crossing)
    close()
  }
}

action stay_ready() {
  restart if running

  await sleep(rest)
}

// A finger that scrolls is never heard to lift, so this is only for a tap or a long press.
fn tap(event: browser.PointerEvent) {
  // The browser moves a tap to a mark nearby. That helps with a near miss, but not with a hit.
  nearby = closest(event, tappable) else return
  hit = document.element_from_point(event.client_x, event.client_y)?.closest(tappable)
  show(hit else nearby, :finger)
}

// A dialog covers the marks. Any other move of the focus may be the page's own, and closes nothing.
fn follow_focus(event: browser.Event) {
  if closest(event, "dialog") is not none { close() }
  if closest(event, "{marks}:focus-visible") is some(mark) { show(mark, :keys) }
}

// A mark keeps the focus while she's in another window.
fn lose_focus() {
  if @open is some(tip) and tip.opener == :keys and document.active_element != tip.mark { close() }
}
