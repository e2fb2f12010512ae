import ./dial { Dial, Legend }
import ./inspection
import ./verdict_step { VerdictStep }

view Page() {
  <div class="page">
    <header class="masthead">
      <hgroup>
        <h1>"Accept or Repair the Weld"</h1>
        <p>"Record the flaws round a pipe joint, and get a verdict with the clause behind it."</p>
      </hgroup>
    </header>
    <main>
      <section class="panel interview" aria-label="Interview">
        <VerdictStep found={inspection.assessment}/>
      </section>
      <section class="lightbox drawing" aria-label="Drawing">
        <Dial found={inspection.assessment}/>
        <Legend/>
      </section>
    </main>
  </div>
}
