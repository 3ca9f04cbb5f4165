// The picture of the valley, in layers from back to front.
import ../editor
import ../stroke { Target }
import ../wording
import ./double_click
import ./guides
import ./labels
import ./layout { Point }
import ./scenery { Scenery }
import ./signposts
import ./streets
import ./terrain
import ./traffic

// The event gives pixels on the screen, and the picture may be drawn at any size.
fn pixel_of(event: PointerEvent) -> F64 { layout.width / max(event.width, 1.0) }

fn point_of(event: PointerEvent) -> Point {
  Point { x: event.x * pixel_of(event), y: event.y * pixel_of(event) }
}

fn press_key(event: KeyEvent) {
  match event.key {
    "ArrowLeft" => editor.move_cursor(-1, 0)
    "ArrowRight" => editor.move_cursor(1, 0)
    "ArrowUp" => editor.move_cursor(0, -1)
    "ArrowDown" => editor.move_cursor(0, 1)
    "Enter" | " " => editor.click_cursor()
    else => return
  }

  event.prevent_default()
}

pub view ValleyMap() {
  // Only the pointer that began a drag can carry it on, so a stray finger builds nothing.
  var held_pointer: Int? = none

  // A road, a building or a sign hears a press just before the map does, and leaves word of it
  // here.
  var pressed = Target.ground

  fn is_stray(event: PointerEvent) -> Bool { @held_pointer is some(id) and id != event.id }

  <svg
    id="map"
    viewBox="0 0 {layout.width} {layout.height}"
    role="application"
    aria-label="The valley"
    tabindex="0"
    on.mount={double_click.listen()}
    on.keydown={press_key(event)}
    on.pointerdown={
      target = replace(edit @pressed, :ground)
      if event.button != 0 or is_stray(event) or double_click.is_second_half(event) { return }
      @held_pointer = event.id
      editor.press(point_of(event), target)
    }
    on.pointermove={if not is_stray(event) { editor.move(point_of(event), pixel_of(event)) }}
    on.pointerup={
      if is_stray(event) { return }
      @held_pointer = none
      editor.release(point_of(event), pixel: pixel_of(event))
    }
    on.pointercancel={
      @held_pointer = none
      editor.cancel()
    }
    on.pointerleave={editor.leave()}
  >
    <terrain.Sky/>
    <terrain.Land/>
    <guides.Sites/>
    <guides.Cursor/>
    <streets.Roads town={editor.draft} on.press_road={@pressed = :road(value)}/>
    <traffic.Route/>
    <Scenery town={editor.draft} on.press_building={@pressed = :building(value)}/>
    <labels.TroubleMark/>
    <labels.Names town={editor.draft}/>
    <signposts.Signs town={editor.draft} on.press_sign={@pressed = :sign(value)}/>
  </svg>

  // The bicycle has a layer of its own, so that the valley isn't painted again for each frame.
  <svg id="traffic" viewBox="0 0 {layout.width} {layout.height}" aria-hidden="true">
    <traffic.Family/>
  </svg>
  <p id="whereabouts" class="sr-only" aria-live="polite">
    if editor.cursor is some(tile) { {wording.description(editor.draft, tile)} }
  </p>
}
