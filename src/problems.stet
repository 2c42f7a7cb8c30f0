// The reasons why a move won't be made, each a sentence for the writer.
pub data Refusal { problems: List<Text> }

pub fn refusal(problem: Str) -> Refusal { Refusal { problems: [problem] } }

pub fn refuse_if_any(take problems: List<Text>) {
  if not problems.is_empty() { fail Refusal { problems } }
}
