// The part of a lane on the map that hears the pointer. A click opens a card, and a drag opens the
// stretch that it covered.
import ./desk
import ./lane { Lane }
import ./look_ahead
import ./overlay
import ./scale { Scale }
import ./span { Span, Station }

// A press becomes a drag once it has moved this many pixels.
const drag_threshold = 6.0

data Press { x: F64, from: Station, to: Station }

pub view Track(lane: Lane, scale: Scale, children: view()) {
  var press: Press? = none

  // Whether the latest press was more than a click. The browser sends a click after it anyway.
  var is_spent = false

  live dragged = if @is_spent { @press.map(it => Span.between(it.from, it.to)) } else { none }

  task cancel_on_escape {
    run while @press is not none

    await Window.wait_for_key("Escape")
    (@press, @is_spent) = (none, true)
  }

  fn stake_under(event: PointerEvent) -> Station {
    scale.stake_at(event.x / event.width, desk.job.units.spacing)
  }

  fn begin(event: PointerEvent) {
    // A preview's cards aren't the real ones, so this press only ends it.
    @is_spent = look_ahead.is_previewing
    look_ahead.back_to_now()
    if @is_spent or event.button != 0 { return }
    @press = Press { x: event.x, from: stake_under(event), to: stake_under(event) }
  }

  fn follow(event: PointerEvent) {
    held = @press else return
    if (event.x - held.x).abs() >= drag_threshold { @is_spent = true }
    @press = Press { ..held, to: stake_under(event) }
  }

  fn release() {
    if @dragged is some(span) and not span.is_empty() { overlay.open(:stretch(lane, span)) }
    @press = none
  }

  fn open_card(event: PointerEvent) {
    if @is_spent { return }
    foot = scale.foot_at(event.x / event.width)
    if desk.job.road.strip(lane).cards.first_where(card => card.span.has(foot)) is some(card) {
      overlay.open(:stretch(lane, card.span))
    }
  }

  // The board opens the same dialog from the keyboard.
  <div
    class="track"
    role="presentation"
    on.pointerdown={begin(event)}
    on.pointermove={follow(event)}
    on.pointerup={release()}
    on.pointercancel={@press = none}
    on.click={open_card(event)}
  >
    children()
    if @dragged is some(span) {
      <div
        class="selection"
        style.left="{scale.left(span.from)}%"
        style.width="{scale.width(span)}%"
      >
        <span>{desk.range(span)}</span>
      </div>
    }
  </div>
}
