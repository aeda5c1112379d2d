// The layer of the map on which fences are placed. What each press does is in input/.
import browser
import ../draft { fence_near }
import ../expedition
import ../grid { columns, rows }
import ../planning
import ./input/cursor { map_cursor }
import ./input/fingers
import ./input/keys
import ./input/pointer { map_pointer }
import ./pin { Pin }

pub view Fencing() {
  live cursor = map_cursor()
  live pointer = map_pointer(@cursor)

  fn slide(touch: TouchEvent) {
    if @pointer.is_down { fingers.keep_page_still(touch) }
  }

  <div
    class="fencing"
    class.over-fence={fence_near(planning.plan, planning.season, @cursor.spot) is not none}
    aria-disabled={not planning.is_ready}
    role="application"
    tabindex="0"
    aria-label="Fences. Arrow keys move, Enter starts or ends a fence, and Delete removes one."
    on.pointerdown={@pointer.press(event)}
    on.pointermove={@pointer.follow(event)}
    on.pointerup={@pointer.release(event)}
    on.pointercancel={@pointer.cancel(event)}
    on.mount={element.on_touchmove(touch => slide(touch), passive: false)}
    on.keydown={keys.press(event, @cursor)}
    on.blur={@pointer.let_go()}
  >
    if planning.is_ready { <Lengths/> }
    <Pin at={@cursor.spot.middle()} class="cursor" aria-live="polite">
      <span class="sr-only">"{@cursor.spot.x} m east, {@cursor.spot.y} m south"</span>
    </Pin>
  </div>
}

view Lengths() {
  for i, fence in planning.fences key i {
    (x, y) = fence.point_at(0.5)
    <Pin
      at={(x.clamp(2.5, F64(columns) - 2.5), y.clamp(1.2, F64(rows) - 1.2))}
      class="fence-length"
    >
      "{fence.length()} m"
    </Pin>
  }
  if planning.plan.fences.is_empty() and planning.draft is none {
    <Pin at={expedition.dig.foremans_fences[0].point_at(0.5)} class="invitation">
      "Drag a fence" <br/> "across the wind"
    </Pin>
  }
}
