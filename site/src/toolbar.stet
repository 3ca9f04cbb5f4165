// The tools, the purse, and a line that says what the tool in hand will do.
import icons { Icon }
import ./editor
import ./game
import ./rules/tools { Tool }
import ./rules/town { Refusal }

pub view Toolbar() {
  <div class="toolbar">
    <div class="tools" role="group" aria-label="Tools">
      <ToolButton tool={:road(:street)} label="Street"><Icon name={icons.route}/></ToolButton>
      <ToolButton tool={:road(:ramp)} label="Ramp"><Icon name={icons.triangle_right}/></ToolButton>
      <ToolButton tool={:road(:bridge)} label="Bridge"><Icon name={icons.rainbow}/></ToolButton>
      <ToolButton tool={:bulldozer} label="Remove"><Icon name={icons.shovel}/></ToolButton>
    </div>
    <p id="coins"><span class="coin"></span>{editor.draft.coins().with_noun("coin", "coins")}</p>
    <div>
      <button
        class="ghost icon"
        aria-label="Undo"
        data-tip="Undo"
        disabled={not game.can_undo}
        on.click={editor.change_game(:undo)}
      >
        <Icon name={icons.undo_2}/>
      </button>
      <button
        class="ghost icon"
        aria-label="Redo"
        data-tip="Redo"
        disabled={not game.can_redo}
        on.click={editor.change_game(:redo)}
      >
        <Icon name={icons.redo_2}/>
      </button>
    </div>
  </div>
  <p id="hint" role="status" class.refused={editor.refusal is not none}>
    {editor.refusal.map(excuse) else advice(editor.tool, editor.is_aiming)}
  </p>
}

view ToolButton(tool: Tool, label: Str, children: view()) {
  <button aria-label={label} aria-pressed={editor.tool == tool} on.click={editor.pick(tool)}>
    children()
    {label}
    if tool is :road(road) { <span class="coin">"{road.price}"</span> }
  </button>
}

fn advice(tool: Tool, is_aiming: Bool) -> Text {
  if is_aiming {
    return "Now click where the road should end, or the same tile to stop."
  }

  match tool {
    :road(:street) => "Drag from tile to tile to lay a street, or click its two ends."
    :road(:ramp) => "A ramp halves a steep slope. Drag up a hill, or click a round sign."
    :road(:bridge) => "Drag from bank to bank. Each piece that touches water is a bridge."
    :bulldozer => "Click a road or a building, or drag along a road. You get every coin back."
    :building(place) if game.town.sites_for(place).is_empty() =>
      "There's no room {place.needs}. Move or remove the building that's in the way."
    :building(place) => "Click a glowing tile. The {place.title} has to stand {place.needs}."
  }
}

fn excuse(refusal: Refusal) -> Text {
  match refusal {
    :misfit(misfit) => misfit.reason
    :too_dear => "There aren't enough coins. Remove a road to get its price back."
    :steep_bridge => "A bridge can't be a ramp. Cross where the bank is lower."
    :unsuitable(place) => "Not there. The {place.title} needs open land {place.needs}."
    :crowded => "That's too close. Leave a tile between buildings."
  }
}
