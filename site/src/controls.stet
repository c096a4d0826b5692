// The row of controls along the front of the stage.
import icons { Icon }
import widgets/shortcuts { Command, Listener }
import widgets/tooltips { Tooltips }
import ./desk
import ./hand { Tool }
import ./rules/census { Census }

var listener = Listener()
live commands = Tool.all.map(tool => Command { id: tool, label: tool.label, keys: key_of(tool) })

fn key_of(tool: Tool) -> Text { "{Int(tool) + 1}" }

pub fn hear_key(event: KeyEvent) {
  if @listener.press(event, @commands) is some(tool) { desk.pick_up(tool) }
}

fn icon_of(tool: Tool) -> icons.Drawing? {
  match tool {
    :gust => icons.wind
    :hook => icons.fishing_hook
    :shears => icons.scissors
    :pin => icons.pin
    :needle => none
  }
}

pub view Controls(figures: Census?) {
  <footer>
    <p class="hint">
      if desk.caption is some(caption) {
        "{caption} " <small>"Touch the silk to take over."</small>
      } else if desk.tool == :needle and figures?.on_spool == 0 {
        "The spool is empty. Tap a seam to unpick it, or press Mend."
      } else {
        {desk.tool.hint}
      }
    </p>
    <label class="wind">
      "Wind"
      <input
        type="range"
        min="0"
        max="100"
        value={desk.wind_percent}
        on.input={desk.set_wind(value)}
      />
    </label>
    <div class="tools">
      <div class="segmented" role="group" aria-label="Tools">
        for tool in Tool.all { <ToolButton tool={tool}/> }
      </div>
      <button
        class="ghost"
        data-tip="Weave every link back into the sheet"
        on.click={desk.ask_to_mend()}
      >
        <Icon name={icons.spool}/>"Mend"
      </button>
      <button
        class="ghost"
        aria-pressed={desk.caption is not none}
        data-tip="Sit back, and watch the designer play"
        on.click={desk.toggle_rehearsal()}
      >
        <Icon name={icons.drama}/>"Rehearse"
      </button>
    </div>
    if figures is some(counts) { <Figures counts={counts}/> }
    <Tooltips/>
  </footer>
}

view ToolButton(tool: Tool) {
  <button
    aria-pressed={desk.tool == tool}
    data-tip={tool.label}
    data-tip-keys={key_of(tool)}
    on.click={desk.pick_up(tool)}
  >
    if icon_of(tool) is some(icon) { <Icon name={icon}/> } else { <NeedleIcon/> }
    {tool.label}
  </button>
}

// Stet's icons have no needle, so this is one in their style.
view NeedleIcon() {
  <svg class="needle" viewBox="0 0 24 24" aria-hidden="true">
    <path d="M3 21 15.5 5.2a2.4 2.4 0 0 1 3.3 3.3Z"/>
    <path d="M17 7c6 4 5 8 1 9s-4 4-1 5"/>
  </svg>
}

view Figures(counts: Census) {
  <p class="figures">
    <span>
      "{counts.in_sheet.with_commas()} in the sheet + {counts.flying.with_commas()} flying"
    </span>
    <span>
      "= {(counts.in_sheet + counts.flying).with_commas()} links, in {counts.pieces.with_commas()} threads"
    </span>
    <em class="spool">"{counts.sewn} stitches sewn + {counts.on_spool} on the spool"</em>
  </p>
}
