import ./form/job_form { JobForm }
import ./form/waiting { Waiting }
import ./job
import ./reach_table { ReachTable }
import ./stage/stage { Stage }

view Page() {
  <div class="app light">
    <header class="masthead">
      <img src="/crane.svg" alt=""/>
      <hgroup>
        <h1>"Paper Crane " <span>"for site plans"</span></h1>
        <p>"Print your crane to scale, pin it together, and push it around the drawing."</p>
      </hgroup>
    </header>
    <main>
      <JobForm/>
      <section class="result" aria-label="Your paper crane">
        if job.plan is some(plan) {
          <Stage plan={plan}/>
          <ReachTable plan={plan}/>
        } else {
          <Waiting/>
        }
      </section>
    </main>
  </div>
}
