import ./views/chart_editor { ChartEditor }
import ./views/outcomes { Outcomes }
import ./views/summary { Summary }

view Page() {
  <main class="page">
    <header class="masthead">
      <img src="/icon.svg" alt="" width="40" height="40"/>
      <hgroup>
        <h1>"Pay Premium Week"</h1>
        <p>"Paint the hours that pay extra, and see who gains or loses."</p>
      </hgroup>
    </header>
    <Summary/>
    <ChartEditor/>
    <section class="panel">
      <h2>"Who gains or loses"</h2>
      <Outcomes/>
    </section>
  </main>
}
