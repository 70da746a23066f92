// Refusals that several routes share.
import error

pub fn bad_field(field: Str, take problem: error.Sentence) -> error.Error {
  error.with_field(error.bad_request(problem), field)
}
