// A design's figures in the units that a builder measures in.
import ./balance { Target, Verdict }
import ./cautions { Caution, cautions_for }
import ./design { Design }
import ./estimate { Estimate }
import ./grid { stations_per_cell }
import ./strips { WingSize }
import ./weight { Load }

// `nose` is the station of the main piece's front edge. `front` and `end` are those of all that's
// painted, and `reach` is its outermost column. `on_paper` is none unless `load` comes from a
// weigh-in.
pub data Survey {
  cell_mm: Int,
  nose: Int,
  front: Int,
  end: Int,
  reach: Int,
  load: Load,
  on_paper: Load?,
  wing: WingSize?,
  target: Target? = none,
  verdict: Verdict = :pending,
  cautions: List<Caution> = [],
}

// With an estimate that was made for another airframe, it leaves out all that would follow from
// that.
pub fn Survey.new(design: Design, estimate: Estimate) -> Survey {
  // The page draws from these, so the claims about them carry over to it.
  claim result.load == weight.weigh(design)
  claim if design.weighed() is none {
    result.on_paper is none
  } else {
    result.on_paper == weight.weigh_on_paper(design)
  }

  claim if estimate.is_for(design) {
    result.verdict == balance.verdict(design)
      and result.target == balance.target_for(design.airframe, design.margin)
  } else {
    result.verdict == :pending and result.target is none
  }

  cells = design.airframe.cells()
  var survey = Survey {
    cell_mm: design.airframe.cell_mm,
    nose: design.airframe.nose(),
    front: (cells.first()?.row else 0) * stations_per_cell,
    end: ((cells.last()?.row else 0) + 1) * stations_per_cell,
    reach: cells.max_by(cell => cell.column)?.column else 0,
    load: weight.weigh(design),
    on_paper: if design.weighed() is none { none } else { weight.weigh_on_paper(design) },
    wing: strips.wing_size(strips.wing_strips(design.airframe)),
  }

  if estimate.is_for(design) {
    survey.target = estimate.target(design)
    survey.verdict = survey.target?.judge(survey.load) else :no_wing
    survey.cautions = cautions_for(design, estimate)
  }

  survey
}

// What's printed on every sheet for the serious cautions.
pub fn Survey.warnings(self) -> List<Text> { @cautions.filter_map(caution => caution.warning) }

// Whether it's balanced, but with a serious caution.
pub fn Survey.is_doubtful(self) -> Bool { @verdict == :balanced and not @warnings().is_empty() }

pub fn Survey.millimeters(self, stations: F64) -> F64 {
  stations * F64(@cell_mm) / F64(stations_per_cell)
}

// In whole millimeters. It's negative for a station that's ahead of the model.
pub fn Survey.from_nose(self, station: F64) -> Int {
  @millimeters(station - F64(@nose)).round().to_int() else panic("a station is a finite number")
}

// The static margin, in percent of the wing's mean chord.
pub fn Survey.margin(self) -> F64? { (try @target).margin_at(try @load.center()) }

// Both are in millimeters.
pub fn Survey.span(self) -> Int { (2 * @reach + 1) * @cell_mm }
pub fn Survey.length(self) -> Int { (@end - @front) / stations_per_cell * @cell_mm }

// In square decimeters, as modelers give it.
pub fn Survey.wing_area(self) -> F64? { F64((try @wing).area * @cell_mm * @cell_mm) / 10_000.0 }

// In grams per square decimeter.
pub fn Survey.wing_loading(self) -> F64? { grams(@load.micrograms) / (try @wing_area()) }

pub fn grams(micrograms: Int) -> F64 { F64(micrograms) / 1_000_000.0 }
