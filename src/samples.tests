// Values that the tests of several modules use.
import ./notice { Notice }

pub fn warning(number: Int) -> Notice {
  Notice { kind: :warning, area: "ridge", number, text: "Leave now" }
}

pub fn cancellation(number: Int) -> Notice {
  Notice { kind: :cancellation, area: "ridge", number, text: "All clear" }
}
