// The pictures that a maker chooses from. They're radio buttons, so they make one stop for Tab, and
// the arrow keys go between them.
import ../design { Coaches }
import ../grid { Side }
import ../scene { Point, Pose }
import ../tile { Station, Tile, all_terrains }
import ../words
import ../workshop { Tool }
import ./tile_art { TileArt, Turf }
import ./train_art { Coach, Train }

pub view Palette() {
  <div class="palette">
    <div class="choices" role="radiogroup" aria-label="Palette">
      for id, terrain in all_terrains key id {
        <ToolChoice tool={:tile(terrain)} label={words.full_name_of(terrain)}>
          <TileArt tile={Tile { id, terrain }} waiting={copy Station.all}/>
        </ToolChoice>
      }
      for facing in Side.all {
        <ToolChoice tool={:engine(facing)} label="engine facing {facing.name}">
          <Turf id={0}/>
          <Train cars={[pose_facing(facing)]} aboard={[]}/>
        </ToolChoice>
      }
    </div>
    <div class="choices" role="radiogroup" aria-label="Coaches">
      <CoachChoice coaches={1} label="One coach"/>
      <CoachChoice coaches={2} label="Two coaches"/>
    </div>
  </div>
}

fn pose_facing(side: Side) -> Pose {
  Pose { at: Point { x: 0.0, y: 0.0 }, degrees: F64(Int(side) - Int(Side.east)) * 90.0 }
}

view ToolChoice(tool: Tool, label: Str, children: view()) {
  <Choice
    name="tool"
    label={label}
    is_chosen={workshop.tool == tool}
    on.choose={workshop.pick_up(tool)}
  >
    children()
  </Choice>
}

view CoachChoice(coaches: Coaches, label: Str) {
  <Choice
    name="coaches"
    label={label}
    is_chosen={workshop.draft.stand.coaches == coaches}
    on.choose={workshop.couple(coaches)}
  >
    <rect class="backing" x="-49" y="-49" width="98" height="98" rx="7"/>
    for index in 0..coaches {
      <g transform="translate(-3 {index * 46 - (coaches - 1) * 23})"><Coach riders={[]}/></g>
    }
  </Choice>
}

view Choice(name: Literal, label: Str, is_chosen: Bool, children: view(), on.choose) {
  <label class="choice">
    <input type="radio" name={name} aria-label={label} checked={is_chosen} on.change={on.choose()}/>
    <svg viewBox="-50 -50 100 100" aria-hidden="true">children()</svg>
  </label>
}
