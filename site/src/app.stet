import ./dial { Dial, Legend }
import ./inspection

view Page() {
  <div class="page">
    <header class="masthead">
      <hgroup>
        <h1>"Accept or Repair the Weld"</h1>
        <p>"Record the flaws round a pipe joint, and get a verdict with the clause behind it."</p>
      </hgroup>
    </header>
    <main>
      <section class="lightbox drawing" aria-label="Drawing">
        <Dial found={inspection.assessment}/>
        <Legend/>
      </section>
    </main>
  </div>
}
