// The job that's being planned, which is saved in the browser at every key.
import json { Json }
import storage
import ./form/draft { ChartLine, Draft, Field, LoadLine }
import ./form/reading { read_draft }
import ./form/sample
import ./print/paper { Paper }
import ./rules/units { Units }

// Each system of units has a job of its own, so that a figure in feet is never read as meters.
data Jobs is Json { is_metric: Bool = true, metric: Draft, us: Draft, paper: Paper? = none }

fn Jobs.open(self) -> edit Draft {
  if @is_metric { @metric } else { @us }
}

live jobs = storage.slot("jobs", Jobs { metric: sample.draft(:metric), us: sample.draft(:us) })

pub live units = if @jobs.value.is_metric { Units.metric } else { Units.us }
pub live draft = @jobs.value.open()
pub live paper = @jobs.value.paper else (if @units == :metric { Paper.a4 } else { Paper.letter })

live reading = read_draft(@draft, @units)
pub live plan = @reading.plan
pub live problems = @reading.problems

pub fn set(field: Field, text: Str) { @jobs.change(it => it.open().set(field, text)) }

pub fn use_units(chosen: Units) { @jobs.change(it => it.is_metric = chosen == :metric) }

pub fn use_paper(chosen: Paper) { @jobs.change(it => it.paper = chosen) }

pub fn add_chart_line() { @jobs.change(it => it.open().chart.push(ChartLine {})) }

pub fn remove_chart_line(line: Int) { @jobs.change(it => _ = it.open().chart.remove(line)) }

pub fn add_load() { @jobs.change(it => it.open().loads.push(LoadLine {})) }

pub fn remove_load(line: Int) { @jobs.change(it => _ = it.open().loads.remove(line)) }
