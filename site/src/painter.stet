// Which chart is on show.
import ./rules/plan { Side }
import ./workspace

pub var side = Side.proposed

pub live chart = workspace.plan.chart(@side)

pub fn show(chosen: Side) { @side = chosen }
