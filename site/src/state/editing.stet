// Which chart is open in the editor.
import page
import ../rules/chart { ChartId }
import ./session

pub var chart_id: ChartId? = none

pub fn open(id: ChartId) { @chart_id = id }

pub fn open_new() { session.change(desk => @chart_id = desk.add_chart("")) }

// A new chart goes at the end of the board, which may be out of sight.
pub fn close() {
  if @chart_id.take() is some(id) and page.exists("#chart-{Int(id)}") {
    Window.scroll_into_view("chart-{Int(id)}")
  }
}

// Another tab can delete the chart, and its id may later be given to a new one.
task close_when_chart_goes {
  run while @chart_id is some(id) and not session.desk.charts.has(id)

  close()
}
