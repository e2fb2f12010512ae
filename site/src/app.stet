import widgets/dialog
import widgets/tabs
import widgets/toasts
import widgets/tooltips
import ./clauses { Clauses }
import ./dial { Legend }
import ./examples { is_example }
import ./film { Film }
import ./flaw_log { FlawLog }
import ./flaws_step { FlawsStep }
import ./inspection { Stage }
import ./interview
import ./marking { MarkableDial }
import ./pipe_step { PipeStep }
import ./repairs_step { RepairsStep }
import ./toolbar { Toolbar }
import ./undo_keys { keep_undo_at_cursor }
import ./verdict_step { VerdictStep }
import ./zero_slider { ZeroSlider }

view Page() {
  <div class="page" on.beforeinput={keep_undo_at_cursor(event.handle)}>
    <header class="masthead">
      <hgroup>
        <h1>"Accept or Repair the Weld"</h1>
        <p>"Record the flaws round a pipe joint, and get a verdict with the clause behind it."</p>
      </hgroup>
      <Toolbar/>
    </header>
    <main>
      if inspection.fallback is some(fallback) {
        <p class="alert warning full-width" role="alert">
          match fallback {
            :example => "What was saved in this browser couldn't be read, so this is an example, under the sample standard."
            :last_weld => "The saved copy couldn't be read. This tab still shows the weld that it had."
          }
        </p>
      }
      <Interview/>
      <section class="lightbox drawing" aria-label="Drawing">
        <MarkableDial/>
        <Legend found={inspection.assessment}/>
        <ZeroSlider/>
      </section>
      <Film found={inspection.assessment}/>
      <FlawLog found={inspection.assessment}/>
      <Clauses/>
    </main>
    <dialog.ConfirmDialog/>
    <toasts.ToastList/>
    <tooltips.Tooltips/>
  </div>
}

view Interview() {
  <section class="panel interview" aria-label="Interview">
    <tabs.Tabs
      id="stages"
      aria-label="Questions"
      items={Stage.all}
      selected={inspection.stage}
      on.select={interview.go_to(value)}
    >
      view label(stage) {
        <span class="stage-number" aria-hidden="true">"{Int(stage) + 1}"</span> {stage.title}
      }
    </tabs.Tabs>
    <tabs.Panel id="stages">
      if inspection.stage is :verdict and is_example(inspection.joint) {
        <p class="example-note">
          "This is an example to try. Press " <b>"New weld"</b> " to inspect your own."
        </p>
      }
      match inspection.stage {
        :pipe => <PipeStep/>
        :repairs => <RepairsStep/>
        :flaws => <FlawsStep/>
        :verdict => <VerdictStep found={inspection.assessment}/>
      }
    </tabs.Panel>
  </section>
}
