// The tabs under the chart.
import widgets/tabs
import ../results { Report }
import ./change_list { ChangeList }
import ./outcomes { Outcomes }
import ./sharp_shifts { SharpShifts }
import ./timesheet_editor { TimesheetEditor }
import ./worker_dialog { WorkerDialog }

pub view Reports() {
  <section id="results" class="panel" aria-label="Results">
    <tabs.Tabs
      id="reports"
      aria-label="Report"
      items={Report.all}
      selected={results.report}
      on.select={results.show(value)}
    >
      view label(report) { "{report.label}" }
    </tabs.Tabs>
    <tabs.Panel id="reports">
      match results.report {
        :workers => <Outcomes/>
        :changes => <ChangeList/>
        :sharp => <SharpShifts/>
        :timesheet => <TimesheetEditor/>
      }
    </tabs.Panel>
  </section>
  if results.worker is some(worker) { <WorkerDialog key={worker.name} worker={worker}/> }
}
