import icons { Icon }
import widgets/dialog
import widgets/menus
import ./examples { Example }
import ./inspection { Stage }
import ./interview
import ./joint { Joint }

pub view Toolbar() {
  <div class="toolbar">
    <button
      class="ghost icon"
      aria-label="Undo"
      data-tip="Undo"
      disabled={not inspection.can_undo}
      on.click={interview.retrace(:back)}
    >
      <Icon name={icons.undo_2}/>
    </button>
    <button
      class="ghost icon"
      aria-label="Redo"
      data-tip="Redo"
      disabled={not inspection.can_redo}
      on.click={interview.retrace(:forward)}
    >
      <Icon name={icons.redo_2}/>
    </button>
    <a class="button ghost wide-only" href="#standard">"Standard"</a>
    <menus.Menu>
      view label() { "Examples" <Icon name={icons.chevron_down}/> }
      for example in Example.all {
        <menus.MenuItem on.click={replace_weld(example.joint(), :verdict)}>
          {example.title}
        </menus.MenuItem>
      }
    </menus.Menu>
    <button class="accent" on.click={replace_weld(Joint(), :pipe)}>
      <Icon name={icons.plus}/>"New weld"
    </button>
  </div>
}

action replace_weld(joint: Joint, stage: Stage) {
  skip if running

  if has_own_work() {
    detail = "The page keeps one weld at a time. Print this one first if you need a record of it."
    if not await dialog.confirm("Replace this weld?", detail: detail, accept: "Replace") { return }
  }

  interview.begin(joint, stage)
  interview.focus_question()
}

// A weld with no flaws is work too, once it has a number or a size.
fn has_own_work() -> Bool {
  joint = inspection.joint
  is_new = joint.is_blank() and joint.name.is_empty() and joint.pipe == Joint().pipe
  interview.is_unfinished or not (is_new or examples.is_example(joint))
}
