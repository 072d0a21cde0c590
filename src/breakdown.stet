// What accounts for each cent of some spending.
import json { Json }

pub type Breakdown {
  pub readonly cents: Int = 0,
  pub readonly supported_cents: Int = 0,
  pub readonly waived_cents: Int = 0,
  pub readonly exempt_cents: Int = 0,
  pub readonly unsupported_cents: Int = 0,
}
  // Each cent is exactly one of the four.
  claim @supported_cents + @waived_cents + @exempt_cents + @unsupported_cents == @cents
  claim @supported_cents >= 0 and @waived_cents >= 0
  claim @exempt_cents >= 0 and @unsupported_cents >= 0

pub Breakdown is Json

pub fn Breakdown.zero() -> Breakdown { Breakdown {} }

// `covered` is the sum of the postings that exemptions cover.
pub fn Breakdown.new(cents: Int, supported: Size, waived: Size, covered: Int) -> Breakdown {
  require supported + waived <= cents

  // Receipts come first, and then the waiver.
  claim result.cents == cents
  claim result.supported_cents == supported and result.waived_cents == waived

  // No more is exempt than is covered, and nothing that's covered is left unsupported.
  claim result.exempt_cents <= max(covered, 0)
  claim result.exempt_cents >= covered or result.unsupported_cents == 0

  left = cents - supported - waived
  exempt_cents = covered.clamp(0, left)
  Breakdown {
    cents,
    supported_cents: supported,
    waived_cents: waived,
    exempt_cents,
    unsupported_cents: left - exempt_cents,
  }
}

pub fn Breakdown.plus(self, other: Breakdown) -> Breakdown {
  Breakdown {
    cents: @cents + other.cents,
    supported_cents: @supported_cents + other.supported_cents,
    waived_cents: @waived_cents + other.waived_cents,
    exempt_cents: @exempt_cents + other.exempt_cents,
    unsupported_cents: @unsupported_cents + other.unsupported_cents,
  }
}
