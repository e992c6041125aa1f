// The two charts, one at a time.
import widgets/tabs
import ../painter
import ../rules/plan { Side }
import ./week_grid { WeekGrid }

pub view ChartEditor() {
  <section class="panel" aria-label="Pay charts">
    <tabs.Tabs
      id="charts"
      aria-label="Chart"
      items={Side.all}
      selected={painter.side}
      on.select={painter.show(value)}
    >
      view label(side) { "{side.label} chart" }
    </tabs.Tabs>
    <tabs.Panel id="charts">
      <div class="editor">
        <div class="canvas">
          <WeekGrid/>
        </div>
      </div>
    </tabs.Panel>
  </section>
}
