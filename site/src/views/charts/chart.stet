// The frame that every chart shares. Its styles are in style.css, since they also reach what each
// chart puts in it.
import ../marks
import ./scale { Scale }

// The children go in the plot, and the arrows walk along those that are Marks. `label` names the
// plot for a screen reader, and `tick_text` words a value on the upright axis.
pub view Chart(
  id: HtmlName,
  label: Str,
  axis: Scale,
  tick_text: view(Int) = view(tick) { "{tick}" },
  caption: view(),
  finding: view(),
  children: view(),
) {
  <figure class="chart panel" id={id}>
    <figcaption>caption()</figcaption>
    <div
      class="plot"
      role="group"
      aria-label={label}
      tabindex="0"
      on.keydown={marks.walk(event, "#{id} [data-place]")}
    >
      for tick in axis.ticks() {
        <div class="tick" style.bottom="{axis.percent(tick)}%"><span>tick_text(tick)</span></div>
      }
      children()
    </div>
    finding()
  </figure>
}
