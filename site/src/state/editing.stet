// Which chart is open in the editor.
import ../rules/chart { ChartId }
import ./session

pub var chart_id: ChartId? = none

pub fn open(id: ChartId) { @chart_id = id }

pub fn open_new() { session.change(desk => @chart_id = desk.add_chart("")) }

pub fn close() { @chart_id = none }

// Another tab can delete the chart, and its id may later be given to a new one.
task close_when_chart_goes {
  run while @chart_id is some(id) and not session.desk.charts.has(id)

  close()
}
