import ./form/job_form { JobForm }

view Page() {
  <div class="app light">
    <header class="masthead">
      <img src="/crane.svg" alt=""/>
      <hgroup>
        <h1>"Paper Crane " <span>"for site plans"</span></h1>
        <p>"Print your crane to scale, pin it together, and push it around the drawing."</p>
      </hgroup>
    </header>
    <main>
      <JobForm/>
    </main>
  </div>
}
