// The rules that compare several calls. They're only here to be proved.

part of moons

// Given the report for each id, every body and every ring weighs just what its worlds did.
pub proof fn every_world_is_accounted_for(system: System, reports: [Report], row: Size) {
  require reports.size == system.last_id + 1, row < system.sky.bodies.size
  require every id, report in reports { system.report(id) returns told and identical(told, report) }

  spec body = system.sky.bodies[row]
  spec ids = range_list(0, reports.size)

  claim body.mass == ids.sum(id => if id == body.id or reports[id].fate.is_held_by(body.id) {
    reports[id].thrown_mass
  } else {
    0
  })

  claim every ring in body.rings.all() {
    ring.mass == reports.sum(report => if report.fate.is_in_ring(body.id, ring.moon) {
      report.thrown_mass
    } else {
      0
    })
  }

  prove every id, report in reports { system.bears_out(id, report) }
  prove system.sky.ledger.explains(body)
}

// Advancing by a forecast's duration and step limit leads to just its progress, time and report.
pub fn forecast_comes_true(
  take system: System,
  id: Int,
  duration: F64,
  step_limit: Int,
) -> ProofOnly<Bool> fails Refusal {
  claim if succeeds { result }

  forecast = system.forecast(id, duration, step_limit)
  progress = system.advance(duration, step_limit)
  report = system.report(id)
  proof_only(
    forecast.progress == progress
      and identical(forecast.time, system.now)
      and identical(forecast.report, report)
  )
}
