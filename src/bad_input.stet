// The refusal of a request because of one of its fields.
import error

// It's a 400 that names the field, as in "flags[0].reason: is missing".
pub fn invalid(field: Str, problem: error.Sentence, code: error.Sentence = "") -> error.Error {
  error.with_field(error.bad_request(problem, code), field)
}
