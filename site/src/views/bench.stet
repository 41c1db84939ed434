// The tools and the cutting mat.
import icons { Icon }
import ../rules/tools { Tool }
import ../state/game
import ./mat { Mat }

pub view Bench() {
  <section class="bench" aria-label="Workbench">
    <hgroup>
      <h2>{game.job.title()}</h2>
      <p>{game.puzzle.blurb}</p>
    </hgroup>
    <div class="tools" role="group" aria-label="Tool">
      for tool in Tool.all { <ToolButton tool={tool}/> }
    </div>
    <div class="mat">
      <div class="window"><Mat/></div>
      <footer>
        if game.tool == :place { <SheetButtons/> } else { <Legend/> }
        if game.tool == :cut { <TapeAllButton/> }
      </footer>
    </div>
    <Actions/>
  </section>
}

view Actions() {
  <div class="actions">
    <button class="ghost" disabled={not game.can_undo} on.click={game.step_back()}>
      <Icon name={icons.undo_2}/>"Undo"
    </button>
    <button class="ghost" disabled={not game.can_redo} on.click={game.step_forward()}>
      <Icon name={icons.redo_2}/>"Redo"
    </button>
    <button class="ghost" disabled={game.is_untouched} on.click={game.start_over()}>
      <Icon name={icons.refresh_ccw}/>"Start over"
    </button>
    <button class="ghost" disabled={game.is_perfect} on.click={game.ask_for_hint()}>
      <Icon name={icons.lightbulb}/>"Hint"
    </button>
  </div>
}

view ToolButton(tool: Tool) {
  <button aria-pressed={game.tool == tool} on.click={game.choose_tool(tool)}>
    match tool {
      :place => <Icon name={icons.pin}/>
      :cut => <Icon name={icons.scissors}/>
      :fold => <Icon name={icons.origami}/>
    }
    {tool.label}
  </button>
}

view SheetButtons() {
  <button disabled={not game.wrapping.is_placed()} on.click={game.turn_sheet()}>
    <Icon name={icons.rotate_cw}/>"Turn sheet"
  </button>
  <button disabled={not game.wrapping.is_placed()} on.click={game.make(:hold(game.wrapping.pin))}>
    <Icon name={icons.hand}/>"Lift off"
  </button>
}

view TapeAllButton() {
  <button disabled={game.wrapping.sheet.cuts.is_empty()} on.click={game.tape_all()}>
    <Icon name={icons.bandage}/>"Tape all"
  </button>
}

view Legend() {
  color = game.look.print.broad

  <div class="legend">
    <span><i style.background-color={color}></i>"On the wood"</span>
    <span><i class="loose" style.background-color={color}></i>"Loose"</span>
    <span><Icon name={icons.squares_unite}/>"Doubled"</span>
  </div>
}
