// The tools, in the order that a hole is logged.
import icons { Icon }
import ./bench
import ./inks
import ./logbook
import ./rules/tools { Tool }
import ./tray/marks { Pin }

pub fn label_of(tool: Tool) -> Text {
  match tool {
    :block => "Block"
    :rock(rock) => rock.label
    :cause(:natural) => "Natural"
    :cause(:stained) => "Stained"
    :cause(_) => "Drill"
    :loss => "Loss"
    :eraser => "Erase"
  }
}

pub view Toolbar() {
  <div class="toolbar">
    <Group title="Rock types" tools={logbook.ground.rocks.map(rock => Tool.rock(rock))}/>
    <Group title="Breaks" tools={[:cause(:natural), :cause(:stained), :cause(:drilling)]}/>
    <ToolButton tool={:eraser}/>
  </div>
}

view Group(title: Str, tools: [Tool]) {
  <div class="group" role="group" aria-label={title}>
    <div class="title">{title}</div>
    <div class="tools">
      for i, tool in tools key i { <ToolButton tool={tool}/> }
    </div>
  </div>
}

view ToolButton(tool: Tool) {
  <button class="tool plain" aria-pressed={bench.tool == tool} on.click={bench.pick_up(tool)}>
    <ToolPicture tool={tool}/>
    {label_of(tool)}
  </button>
}

view ToolPicture(tool: Tool) {
  if tool == :eraser {
    <Icon name={icons.eraser} class="picture"/>
    return
  }

  <svg class="picture" viewBox="0 0 44 28" aria-hidden="true">
    match tool {
      :rock(rock) => {
        <rect width="44" height="22" rx="2" fill="url(#texture-{Int(rock)})"/>
        <rect y="23" width="44" height="5" rx="1" fill={inks.of_rock(rock)}/>
      }
      :cause(cause) => <g transform="translate(22 14) scale(1.3)"><Pin cause={cause}/></g>
      else => {}
    }
  </svg>
}
