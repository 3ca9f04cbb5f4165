// The tool in hand, and the gesture that's being made with it. Nothing is built until that ends.
import ./game
import ./map/layout { Point }
import ./rules/family { Year }
import ./rules/hex { Tile }
import ./rules/tools { Tool }
import ./rules/town { Refusal }
import ./rules/valley
import ./stroke { Stroke, Target }

// After a click with a road tool, the player is aiming from that tile, and a second click builds.
type Gesture = idle | dragging(Stroke) | aiming(Tile)

const street = Tool.road(:street)

pub var tool = street
pub var cursor: Tile? = none
var gesture = Gesture.idle
var last_refusal: Refusal? = none

// A building that's in hand is one of this year's stops.
tested claim if @tool is :building(place) { family.stops(game.year).has(place) }

pub live path: List<Tile> = match @gesture {
  :idle => []
  :dragging(drag) => drag.path(@tool)
  :aiming(from) => [from] + hex.line(from, @cursor else from)
}

live attempt = tools.apply(game.town, @tool, @path)

// The town as it will be if the gesture ends now.
pub live draft = @attempt.town
pub live refusal = if @gesture is :idle { @last_refusal } else { @attempt.refusal }
pub live is_aiming = @gesture is :aiming(_)

pub fn pick(chosen: Tool) {
  cancel()
  @tool = chosen

  // On a phone this scrolls the map into view, and with a keyboard it's where to go next.
  if chosen is :building(_) { Window.focus("map") }
}

pub fn cancel() {
  @gesture = :idle
  @last_refusal = none
}

// Gives up the gesture, and any building that's waiting for a site.
pub fn put_down() {
  pick(if @tool is :building(_) { street } else { @tool })
}

// Another year may have no use for the building in hand, and another tab can change the year. A
// visit to the last year changes the town under a gesture, though the year is the same.
task follow_year {
  restart on game.year, game.is_visiting

  put_down()
}

// Each way to change the game, other than building on the map.
pub type Change =
  | undo
  | redo
  | go_back(Year)
  | use_town(Year)
  | return_to_present
  | finish_year
  | start_over

// The difference here is meant. Finishing a year or starting again is a fresh start, with Street in
// hand. The others are part of the work that's under way, so a road tool or Remove stays in hand.
pub fn change_game(change: Change) {
  if change is :finish_year | :start_over { pick(street) } else { put_down() }

  match change {
    :undo => game.undo()
    :redo => game.redo()
    :go_back(year) => game.go_back(year)
    :use_town(year) => game.use_town(year)
    :return_to_present => game.return_to_present()
    :finish_year => game.finish_year()
    :start_over => game.start_over()
  }
}

pub fn press(point: Point, target: Target) {
  @cursor = layout.tile_at(point)
  @gesture = match @gesture {
    :aiming(from) if @cursor is none or @cursor == from => :idle
    :aiming(_) => :dragging(stroke.carry_on(@path, point))
    else => :dragging(stroke.begin(game.town, @tool, point, target: target) else return cancel())
  }

  @last_refusal = none
}

// `pixel` is the size of one of the screen's pixels, in the map's units.
pub fn move(point: Point, pixel: F64) {
  @cursor = layout.tile_at(point)
  if edit @gesture is :dragging(drag) { drag.move(point, pixel: pixel) }
}

pub fn release(point: Point, pixel: F64 = 1.0) {
  if edit @gesture is :dragging(drag) { drag.end(point, pixel: pixel) }
  :dragging(drag) = @gesture else return
  if @tool is :road(_) and drag.clicked_tile() is some(tile) {
    @gesture = :aiming(tile)
  } else {
    finish()
  }
}

pub fn leave() { @cursor = none }

pub fn move_cursor(across: Int, down: Int) {
  from = @cursor else valley.home
  @cursor = hex.at(hex.column(from) + across, hex.row(from) + down) else from
}

// The keyboard works on the tile itself, whatever is drawn in front of it.
pub fn click_cursor() {
  point = layout.center(@cursor else return move_cursor(0, 0))
  press(point, :ground)
  release(point)
}

fn finish() {
  done = copy @attempt
  @gesture = :idle
  @last_refusal = done.refusal
  if @tool is :building(_) and done.refusal is none { @tool = street }
  game.rebuild(done.town)
}
