// Helpers that several modules' tests share.
import ./mistakes { Mistake }
import ./paper { Count, Edge, Fold, Share, Step, Way }

// Returns "accepted", or else the mistake's message, after the word that it points at if it has
// one.
pub fn verdict(text: Str, judge: fn(Str) fails Mistake) -> Text {
  judge(text) catch mistake {
    at = mistake.at else return mistake.message
    return "{text[at..].words().first() else "<end>"} -> {mistake.message}"
  }

  "accepted"
}

pub fn crease(edge: Edge, parts: Count, of: Count, way: Way = :over) -> Step {
  :fold(Fold { edge, share: Share { parts, of }, way })
}

pub fn half(edge: Edge, way: Way = :over) -> Step { crease(edge, 1, 2, way) }
