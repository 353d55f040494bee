// The tools, in the order that a hole is logged.
import icons { Icon }
import ./bench
import ./inks
import ./logbook
import ./rules/lengths { Span, meters }
import ./rules/tools { Tool }
import ./tray/marks { Pin }

pub fn label_of(tool: Tool) -> Text {
  match tool {
    :block => "Block"
    :rock(rock) => rock.label
    :cause(:natural) => "Natural"
    :cause(:stained) => "Stained"
    :cause(_) => "Drill"
    :loss => "Loss"
    :eraser => "Erase"
  }
}

pub view Toolbar() {
  <div class="toolbar">
    <Group title="Depths" tools={[:block]} left={count_of(logbook.chores.blocks)}/>
    <Group
      title="Rock types"
      tools={logbook.ground.rocks.map(rock => Tool.rock(rock))}
      left={length_of(logbook.chores.rock)}
    />
    <Group
      title="Breaks"
      tools={[:cause(:natural), :cause(:stained), :cause(:drilling)]}
      left={count_of(logbook.chores.breaks)}
    />
    <Group title="Gaps" tools={[:loss]} left={count_of(logbook.chores.gaps)}/>
    <ToolButton tool={:eraser}/>
  </div>
}

fn count_of(chores: [Span]) -> Text? {
  if chores.is_empty() { none } else { "{chores.size}" }
}

fn length_of(chores: [Span]) -> Text? {
  if chores.is_empty() { none } else { "{meters(chores.sum(it => it.length()))} m" }
}

view Group(title: Str, tools: [Tool], left: Text?) {
  <div class="group" role="group" aria-label={title}>
    <div class="title">
      {title}
      <span class="left" class.success={left is none}>
        if left is some(amount) { "{amount} left" } else { "Done" }
      </span>
    </div>
    <div class="tools">
      for i, tool in tools key i { <ToolButton tool={tool}/> }
    </div>
  </div>
}

view ToolButton(tool: Tool) {
  <button class="tool plain" aria-pressed={bench.tool == tool} on.click={bench.pick_up(tool)}>
    <ToolPicture tool={tool}/>
    {label_of(tool)}
  </button>
}

view ToolPicture(tool: Tool) {
  if tool == :eraser {
    <Icon name={icons.eraser} class="picture"/>
    return
  }

  <svg class="picture" viewBox="0 0 44 28" aria-hidden="true">
    match tool {
      :rock(rock) => {
        <rect width="44" height="22" rx="2" fill="url(#texture-{Int(rock)})"/>
        <rect y="23" width="44" height="5" rx="1" fill={inks.of_rock(rock)}/>
      }
      :cause(cause) => <g transform="translate(22 14) scale(1.3)"><Pin cause={cause}/></g>
      :block => {
        <rect x="6" y="1" width="32" height="26" rx="2" fill="#f0d9a6" stroke="#b8975c"/>
        <text x="22" y="18" font-size="11" font-weight="700" text-anchor="middle">"0.0"</text>
      }
      :loss => {
        <path d="M0 4H13L9 24H0ZM44 4H35L31 24H44Z" fill="#9a9a9c"/>
        <path d="M16 5H32L28 23H12Z" fill="none" stroke={inks.lost} stroke-dasharray="3 2"/>
      }
      :eraser => {}
    }
  </svg>
}
