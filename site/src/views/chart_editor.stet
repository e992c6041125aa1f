// The two charts, one at a time.
import icons { Icon }
import widgets/tabs
import ../painter
import ../rules/chart { Band }
import ../rules/plan { Side }
import ./holiday_dates { HolidayDates }
import ./hours_form { HoursButton }
import ./overtime_form { OvertimeForm }
import ./terms_form { TermsForm }
import ./week_grid { WeekGrid }

pub view ChartEditor() {
  <section class="panel" aria-label="Pay charts">
    <tabs.Tabs
      id="charts"
      aria-label="Chart"
      items={Side.all}
      selected={painter.side}
      on.select={painter.show(value)}
    >
      view label(side) { "{side.label} chart" }
    </tabs.Tabs>
    <tabs.Panel id="charts">
      <div class="editor">
        <div class="canvas">
          <div class="row">
            <Brushes/>
            <HoursButton/>
          </div>
          <WeekGrid/>
        </div>
        <TermsForm key={painter.side}/>
        <OvertimeForm key={painter.side}/>
        <HolidayDates/>
      </div>
    </tabs.Panel>
  </section>
}

view Brushes() {
  <div class="brushes" role="group" aria-label="Layer to paint">
    for band in Band.all key band {
      <button
        class="brush premium-{band.name}"
        aria-pressed={painter.band == band}
        on.click={painter.pick(band)}
      >
        match band {
          :night => <Icon name={icons.moon}/>
          :weekend => <Icon name={icons.sun}/>
          :holiday => <Icon name={icons.party_popper}/>
        }
        {band.premium.label}
      </button>
    }
  </div>
}
