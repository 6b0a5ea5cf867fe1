// Studies a simulated bus's recordings and checks the findings, for the tests of several modules.
import ./analysis { Findings, Setup, analyze, calibrate }
import ./cylinders { Health, Verdict }
import ./engine { FiringOrder }
import ./recording { Recording }
import ./simulator { Bus }

fn Bus.setup(self) -> Setup {
  order = FiringOrder.parse(@order.map(n => "{n}").join("-")) else panic("it's a valid order")
  Setup { order, layout: @layout(), marker_degrees: @marker_degrees }
}

// If no coast is given, the run is searched for one.
pub fn study(
  bus: Bus,
  run: Recording,
  coast: Recording? = none,
  batch_teeth: Size = 500_000,
) -> Findings {
  given = coast.map(logged => calibrate(bus.log(logged), bus.layout()))
  analyze(bus.log(run), given, bus.setup(), batch_teeth)
}

pub fn healths_in(findings: Findings) -> List<Health> {
  findings.healths else panic("there's no verdict")
}

pub fn health_of(findings: Findings, cylinder: Int) -> Health {
  :numbered(numbers) = findings.naming else panic("the cylinders aren't named")
  healths_in(findings)[numbers.find(cylinder) else panic("there's no such cylinder")]
}

pub fn faults_in(findings: Findings) -> List<Verdict> {
  healths_in(findings).map(health => health.verdict).filter(verdict => verdict != :healthy)
}

// Expects some cylinder to have this verdict, and all the others to be healthy.
pub fn expect_only(findings: Findings, fault: Verdict) {
  expect faults_in(findings) == [fault].filter(verdict => verdict != :healthy)
}

// Also expects that to be the right cylinder.
pub fn expect_only_in(findings: Findings, faulty: Int, fault: Verdict) {
  expect_only(findings, fault)
  expect health_of(findings, faulty).verdict == fault
}

// Also expects it to have each miss that `one_with` gives it, and no other to have a low firing.
pub fn expect_counted_in(findings: Findings, faulty: Int, fault: Verdict) {
  expect_only_in(findings, faulty, fault)
  own = health_of(findings, faulty)
  if fault is :misses_occasionally { expect own.missed == 3 }
  expect healths_in(findings).sum(health => health.low_firings()) == own.low_firings()
}

fn Health.low_firings(self) -> Int { @bands.sum(band => band.low) }

// Whether they're the same to within five points, from some cylinder on.
pub fn are_alike(healths: [Health], others: [Health]) -> Bool {
  any first in 0..healths.size {
    every i, health in healths {
      other = others[(first + i) % others.size]
      health.verdict == other.verdict and (health.strength - other.strength).abs() < 0.05
    }
  }
}
