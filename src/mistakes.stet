// What a plan is rejected with.
import ./paper

// `at` is a byte offset in the plan's text.
pub data Mistake { at: Size?, message: Text }

pub fn expected(at: Size, what: Str) -> Mistake { Mistake { at, message: "expected {what}" } }

pub fn too_many_leaves(at: Size) -> Mistake {
  Mistake { at, message: "this needs a sheet of more than {paper.max_leaves.with_commas()} leaves" }
}
