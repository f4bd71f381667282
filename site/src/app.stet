import ./form/job_form { JobForm }
import ./form/waiting { Waiting }
import ./job
import ./print/kit { Kit }
import ./print/printout { Printout }
import ./workbench { Workbench }

live kit = job.plan.map(plan => Kit(plan, job.paper))

view Page() {
  <div class="app light">
    <header class="masthead">
      <img src="/crane.svg" alt=""/>
      <hgroup>
        <h1>"Paper Crane " <span>"for site plans"</span></h1>
        <p>"Print your crane to scale, pin it together, and push it around the drawing."</p>
      </hgroup>
    </header>
    <main>
      <JobForm/>
      <section class="result" aria-label="Your paper crane">
        if @kit is some(kit) { <Workbench kit={kit}/> } else { <Waiting/> }
      </section>
    </main>
  </div>
  <Printout kit={@kit}/>
}
