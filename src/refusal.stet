// The reasons why a log gets no fit.

pub table Refusal    | message: Str {
  no_failures        | "the log has no failures to fit"
  one_temperature    | "a fit needs failures at two or more temperatures, at least 5 °C apart"
  unsettled          | "the fit didn't settle. The log may need more failures, at different hours, or a known shape from --shape"
  unsettled_at_shape | "the fit didn't settle at the given shape"
  not_positive       | "the fitted activation energy isn't positive, so heat doesn't speed up failures"
}
