// Why a site's file is refused.

pub type Refusal =
  | not_utf8
  | bad_line(number: Int, problem: Text)
  | circular(names: List<Text>)
  | no_samples

pub fn Refusal.message(self) -> Text {
  match self {
    :not_utf8 => "the file isn't UTF-8 text"
    :bad_line(number, problem) => "line {number}: {problem}"
    :circular(names) => "the orderings are circular: {names.join(" over ")} over {names[0]}"
    :no_samples => "there are no samples"
  }
}
